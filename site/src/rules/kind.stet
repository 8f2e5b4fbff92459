// The two kinds of books. Each has its own route, and never leaves it.
pub table Kind | route_name: Str {
  regular      | "main route"
  oversize     | "oversize route"
}

pub table other_than(kind: Kind) -> Kind {
  :regular  => :oversize
  :oversize => :regular
}
