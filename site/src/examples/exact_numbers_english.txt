{orders, plural,
  =0 {You have no orders}
  one {You have # order}
  =12 {You have a dozen orders}
  =1000 {Order #! Your prize is {prize}}
  other {You have # orders}
}
