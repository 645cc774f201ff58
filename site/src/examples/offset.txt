{guests, plural, offset:1
  =0 {لم يحضر أحد}
  =1 {حضر {host} وحده}
  one {حضر {host} وضيف آخر}
  two {حضر {host} وضيفان آخران}
  few {حضر {host} و# ضيوف آخرين}
  many {حضر {hots} و# ضيفًا آخر}
  other {حضر {host} و# ضيف آخر}
}
