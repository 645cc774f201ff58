{books, plural,
  =0 {Your basket is empty}
  one {# book in your basket}
  other {# books in your basket}
}
