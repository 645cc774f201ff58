// Messages that several files of tests use.

pub const nested = `
  {g, select,
    female {She has {n, plural, =0 {none} zero {nil} one {one} many {# many} other {# other}}}
    other {They have {n, plural, few {# few} other {# other}}}
  }
  `

// It has an offset and no =0, so 0 counts below zero.
pub const you_and_others = `{n, plural, offset:1 =1 {أنت فقط} one {أنت و# آخر} two {أنت وشخصان} few {أنت و# أشخاص} many {أنت و# شخصًا} other {أنت و# شخص}}`

pub const files = `{n, plural, zero {لا ملفات} one {ملف واحد} two {ملفان} few {# ملفات} many {# ملفًا} other {# ملف}}`

pub const two_forms = `{n, plural, one {ملف} other {# ملف}}`
pub const two_forms_in_english = `{n, plural, one {# file} other {# files}}`

// Only the masculine has a plural, so every woman gets the one form.
pub const plural_for_men = `{g, select, female {لديها {n} ملف} other {{n, plural, zero {لا ملفات لديه} one {لديه ملف واحد} two {لديه ملفان} few {لديه # ملفات} many {لديه # ملفًا} other {لديه # ملف}}}}`

// A select that has this many ways out, one of which is its other.
pub fn select_with(variable: Str, ways: Size) -> Text {
  "\{{variable}, select, {List.filled_by(ways - 1, i => "w{i} \{}").join(" ")} other \{}}"
}

// This Arabic has lost its count everywhere, and misspelled the folder.
pub const countless = `{n, plural, zero {لا ملفات} one {ملف واحد} two {ملفان} few {ملفات} many {ملفًا} other {ملف}} في {foldr}`
pub const files_in_folder = `{n, plural, one {# file} other {# files}} in {folder}`

pub const dozen = `{n, plural, =0 {No files} one {# file} =12 {A dozen files} other {# files}}`

pub const limit_of_plan =
  `{n, plural, =1250 {# files, the limit of {plan}} one {# file} other {# files}}`

pub const sent = `{g, select, female {أرسلت} other {أرسل}} {t, select, photo {صورة} other {ملفًا}}`
pub const sent_in_english = `{g, select, female {She} male {He} other {They}} sent a {t, select, photo {photo} video {video} other {file}}`

pub const guests = `{n, plural, offset:1 =0 {لا أحد} =1 {{name}} one {{name} وشخص آخر} two {{name} وشخصان آخران} few {{name} و# أشخاص} many {{name} و# شخصًا} other {{name} و# شخص}}`
pub const guests_in_english = `{n, plural, offset:1 =0 {Nobody} =1 {{name}} one {{name} and # other} other {{name} and # others}}`

pub const place = `{n, selectordinal, other {المركز #}}`
pub const place_in_english = `{n, selectordinal, one {#st} two {#nd} few {#rd} other {#th}} place`

// This has 3,888 sentences, and its English shows {plan} in a few that are far down the tree.
pub const near_limit: Text = `{g, select, female {هي} male {هو} other {هم}} `
  + List.filled_by(4, i => "\{n{i}, plural, few \{# كتب} other \{# كتاب}}").join(" ")

pub const near_limit_in_english =
  `{g, select, male {{n0, plural, =1250 {{plan}} other {#}}} other {{n0}}} {n1} {n2} {n3}`
