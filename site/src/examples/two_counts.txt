{gender, select,
  female {حجزتِ}
  other {حجزتَ}
} {rooms, plural,
  one {غرفة واحدة}
  two {غرفتين}
  few {# غرف}
  other {# غرفة}
} في {city} لمدة {nights, plural,
  one {ليلة واحدة}
  two {ليلتين}
  other {# ليلة}
}.
