تنتهي الفترة التجريبية بعد {days, plural,
  one {يوم واحد}
  other {# أيام}
}.
