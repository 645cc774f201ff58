{books, plural,
  zero {لا كتب في سلّتك}
  one {في سلّتك كتاب واحد}
  two {في سلّتك كتابان}
  few {في سلّتك # كتب}
  many {في سلّتك # كتابًا}
  other {في سلّتك # كتاب}
}
