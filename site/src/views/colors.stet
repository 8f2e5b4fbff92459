// The colors of book cloth, in an order that keeps neighboring subjects easy to tell apart.
const cloths: [Literal] = [
  "#3a7ca5", "#d9a036", "#7d5ba6", "#3f9177", "#d9805f", "#52619e",
  "#93a648", "#bd6b94", "#2f9aa8", "#a9784a", "#6f9fd8", "#5c7d4a",
]

pub fn cloth(subject: Size) -> Literal { cloths[subject % cloths.size] }
