// One figure in a `<dl class="facts">`.
pub view Fact(label: Str, text: Str) {
  <div><dt>{label}</dt><dd>{text}</dd></div>
}
