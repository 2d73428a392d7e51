// The furniture, as layers of SVG paths. Each piece stands on (0, 0), and is about 50 units wide.

pub type Piece =
  | armchair
  | tea_table
  | bookcase
  | shelves
  | fern
  | roses
  | bed
  | clock
  | piano
  | rocking_horse
  | trunk
  | stove

pub data Layer { color: Text, shape: Text }

const wood = "#7b4a2b"
const dark_wood = "#4d2c1b"
const linen = "#fff3dc"
const brass = "#f0c264"
const red = "#c9484b"
const blue = "#4f86b8"
const green = "#4f9160"
const iron = "#2c2a38"

const case = [
  Layer { color: wood, shape: "M-21 0V-74H-23V-79H23V-74H21V0Z" },
  Layer { color: dark_wood, shape: "M-17-72H17V-52H-17ZM-17-49H17V-29H-17ZM-17-26H17V-6H-17Z" },
]

const pot = Layer { color: "#c46a42", shape: "M-8 0L-11-15H-13V-20H13V-15H11L8 0Z" }

pub fn layers(piece: Piece) -> List<Layer> {
  match piece {
    :armchair => [
      Layer { color: dark_wood, shape: "M-17 0V-8H-13V0ZM13 0V-8H17V0Z" },
      Layer { color: "#9e3442", shape: "M-16-10V-38Q-16-50 0-50T16-38V-10Z" },
      Layer {
        color: red,
        shape: "M-21-6V-24A4.5 4.5 0 1 1-13-25V-19H13V-25A4.5 4.5 0 1 1 21-24V-6Z",
      },
      Layer { color: brass, shape: "M-8-20Q-10-27-8-34Q0-36 8-34Q10-27 8-20Z" },
    ]
    :tea_table => [
      Layer { color: wood, shape: "M-11 0L-2-6V-24H2V-6L11 0Z" },
      Layer { color: linen, shape: "M-19-29H19L21-19Q14-15 7-19Q0-15-7-19Q-14-15-21-19Z" },
      Layer {
        color: blue,
        shape: "M-10-29Q-13-32-13-35L-18-41L-11-38Q-9-42-5-42V-45H-2V-42Q6-40 3-29ZM8-35H16Q16-29 12-29T8-35Z",
      },
    ]
    :bookcase => case + [
      Layer {
        color: red,
        shape: "M-16-52V-68H-11V-52ZM3-29V-45H8V-29ZM-9-6V-21H-4V-6ZM9-52L4-66L8-68L14-53Z",
      },
      Layer {
        color: brass,
        shape: "M-10-52V-65H-6V-52ZM-16-29V-44H-10V-29ZM9-29V-42H15V-29ZM-3-6V-23H2V-6Z",
      },
      Layer {
        color: blue,
        shape: "M-5-52V-69H1V-52ZM-9-29V-46H-4V-29ZM-16-6V-22H-10V-6ZM3-6V-11H16V-6Z",
      },
    ]
    :shelves => case + [
      Layer { color: red, shape: "M-14-52V-63H-5V-52ZM5-29V-41H14V-29ZM-4-6V-16H4V-6Z" },
      Layer { color: brass, shape: "M-2-52V-61H6V-52ZM-14-29V-39H-6V-29ZM7-6V-19H15V-6Z" },
      Layer {
        color: linen,
        shape: "M-15-63V-66H-4V-63ZM-3-61V-64H7V-61ZM4-41V-44H15V-41ZM-15-39V-42H-5V-39ZM-15-6Q-16-18-11-18T-7-6Z",
      },
    ]
    :fern => [
      Layer {
        color: green,
        shape: "M0-18Q-10-42 0-62Q10-42 0-18Q-20-28-20-52Q-4-42 0-18Q20-28 20-52Q4-42 0-18Q-16-20-25-34Q-8-34 0-18Q16-20 25-34Q8-34 0-18Z",
      },
      pot,
    ]
    :roses => [
      Layer { color: wood, shape: "M-1.5-18V-40H1.5V-18Z" },
      Layer { color: "#3f7d52", shape: "M0-33A18 18 0 1 1 .1-33Z" },
      Layer {
        color: "#ff8fa3",
        shape: "M-8-52A4 4 0 1 1-7.9-52ZM6-56A4 4 0 1 1 6.1-56ZM9-42A4 4 0 1 1 9.1-42ZM-4-39A4 4 0 1 1-3.9-39Z",
      },
      pot,
    ]
    :bed => [
      Layer {
        color: wood,
        shape: "M-26 0V-38Q-23.5-43-21-38V-12H21V-26Q23.5-31 26-26V0H21V-6H-21V0Z",
      },
      Layer { color: linen, shape: "M-21-11V-26Q-13-31-7-22V-11Z" },
      Layer { color: blue, shape: "M-9-8V-23Q6-26 21-21V-8Z" },
    ]
    :clock => [
      Layer { color: wood, shape: "M-13 0V-12H-10V-56H-13V-72Q0-88 13-72V-56H10V-12H13V0Z" },
      Layer { color: linen, shape: "M0-58A9 9 0 1 1 .1-58Z" },
      Layer { color: dark_wood, shape: "M-6-16V-52H6V-16ZM-.7-74H.7V-67.7H5V-66.3H-.7Z" },
      Layer { color: brass, shape: "M-.6-52H.6V-28A4 4 0 1 1-.6-28Z" },
    ]
    :piano => [
      Layer { color: iron, shape: "M-25 0V-47H25V0H21V-5H-21V0Z" },
      Layer { color: linen, shape: "M-23-27H23V-20H-23ZM-8-30V-42H8V-30ZM15-51V-60H18V-51Z" },
      Layer {
        color: iron,
        shape: "M-19-27h2v4h-2ZM-14-27h2v4h-2ZM-6-27h2v4h-2ZM-1-27h2v4h-2ZM4-27h2v4h-2ZM12-27h2v4h-2ZM17-27h2v4h-2Z",
      },
      Layer { color: brass, shape: "M12-47L15-51H18L21-47ZM16.5-61Q13-63 16.5-68Q20-63 16.5-61Z" },
    ]
    :rocking_horse => [
      Layer {
        color: linen,
        shape: "M-16-4L-12-26Q-10-30 6-28L10-43L14-41L23-33L21-29L15-32L12-22L16-4H12L7-17H-7L-12-4Z",
      },
      Layer { color: red, shape: "M-24-10Q0 3 24-10V-6Q0 7-24-6ZM-6-29H3V-20H-6Z" },
      Layer { color: wood, shape: "M10-44L6-28H2Q3-41 10-44ZM-11-27Q-22-29-21-15Q-17-23-12-24Z" },
    ]
    :trunk => [
      Layer { color: wood, shape: "M-22 0V-20Q-22-30-12-30H12Q22-30 22-20V0Z" },
      Layer { color: dark_wood, shape: "M-22-19H22V-17H-22Z" },
      Layer { color: brass, shape: "M-15 0V-30H-11V0ZM11 0V-30H15V0ZM-3-21H3V-13H-3Z" },
    ]
    :stove => [
      Layer { color: iron, shape: "M-17 0V-32H-20V-36H7V-300H14V-36H20V-32H17V0H12V-5H-12V0Z" },
      Layer { color: "#ff9a3d", shape: "M-9-11V-21Q0-31 9-21V-11Z" },
      Layer { color: brass, shape: "M-14-36V-41L-20-47L-13-45Q-6-53 1-45V-36Z" },
    ]
  }
}
