// Reads back what the page writes on its canvas, in a test that provides UnseenLettering.
import test_tabs { wait }
import ./art/drawing { Lettering, Pen }
import ./physics/geometry { Point }

pub data UnseenLettering {}

pub UnseenLettering is Lettering {
  fn paint(self, _pen: Pen, _text: Str, _center: Point, _size: F64) {}
}

pub data Painted { text: Text, center: Point, size: F64 }

// What's written on a picture that's at rest. Each frame writes it all again.
pub fn next_painted() -> List<Painted> {
  earlier = Lettering.paint.calls.size
  wait(100ms)
  var painted = List<Painted>()
  for call in Lettering.paint.calls[earlier..] {
    latest = Painted { text: call.args.text, center: call.args.center, size: call.args.size }
    if not painted.has(latest) { painted.push(latest) }
  }

  painted
}
