<svg xmlns="http://www.w3.org/2000/svg" viewBox="0 0 32 32" stroke="#bfe6ff" stroke-width="1.8" stroke-linejoin="round">
  <path d="M21 9A11 11 0 1 0 21 23Q18 16 21 9Z" fill="#d9883b"/>
  <path d="M21 9A7.3 7.3 0 1 1 21 23Q18 16 21 9Z" fill="#4a4a9c"/>
</svg>
