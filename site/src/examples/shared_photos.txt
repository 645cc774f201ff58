{gender, select,
  female {{count, plural,
    =0 {لم تشارك {name} أي صورة}
    =1 {شاركت {name} صورة واحدة}
    one {شاركت {name} صورة}
    two {شاركت {name} صورتين}
    many {شاركت {name} # صورةً}
    other {شاركت {name} # صورةٍ}
  }}
  other {{count, plural,
    =0 {لم يشارك {name} أي صورة}
    one {شارك {name} صورة واحدة}
    two {شارك {name} صورتين}
    few {شارك {name} # صور}
    many {شارك # صورةً}
    other {شارك {name} # صورةٍ}
  }}
}
