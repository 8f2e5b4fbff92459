// The two kinds of books. Each has its own route, and never leaves it.
pub table Kind | route_name: Str {
  regular      | "main route"
  oversize     | "oversize route"
}

pub table other_than(kind: Kind) -> Kind {
  :regular  => :oversize
  :oversize => :regular
}

// Something that each kind of books has one of.
pub data Both<T> { regular: T, oversize: T }

pub fn both<T>(make: fn(Kind) -> T) -> Both<T> {
  Both { regular: make(:regular), oversize: make(:oversize) }
}

pub fn Both.of(self, kind: Kind) -> read T {
  match kind {
    :regular => @regular
    :oversize => @oversize
  }
}
