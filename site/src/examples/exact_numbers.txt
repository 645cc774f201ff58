{orders, plural,
  =0 {لم تصلك أي طلبات}
  zero {لا طلبات}
  one {وصلك طلب واحد}
  two {وصلك طلبان}
  few {وصلتك # طلبات}
  many {وصلك # طلبًا}
  =12 {وصلتك دزينة طلبات}
  =100 {مبروك! وصلك الطلب المئة}
  other {وصلك # طلب}
}
