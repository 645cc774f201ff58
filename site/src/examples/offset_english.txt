{guests, plural, offset:1
  =0 {Nobody came}
  =1 {{host} came alone}
  one {{host} and # other guest came}
  other {{host} and # other guests came}
}
