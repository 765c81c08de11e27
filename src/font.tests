test "measures text as Helvetica sets it" {
  expect Style.plain.width("Wil") == (944 + 222 + 222) * 16
  expect Style.strong.width("Wil~") == (944 + 278 + 278 + 584) * 16
  expect Style.plain.width("crème") == Style.plain.width("creme") + 150 * 16
}

// In Liberation Sans an accented i is 278 thousandths wide, and a plain one 222.
test "an accent can make its letter wider" { expect Style.plain.width("í") >= 278 * 16 }

// The regular and bold widths of each accented letter from A to Z, as Chromium measured them in
// Liberation Sans 1.07. It took those that the font lacks from DejaVu Sans.
const browser_widths: List<(Int, Int, Text)> = [
  (222, 278, "įĵĺļ"),
  (278, 278, "ÌÍÎÏìíîïĨĩĪīĬĭĮİǐǰȉȋḭḯḻḽỉị"),
  (278, 333, "ţț"),
  (288, 288, "ḷḹ"),
  (292, 385, "ľ"),
  (295, 295, "ǏȈȊḬḮỈỊ"),
  (333, 389, "ŕŗř"),
  (352, 352, "ḟ"),
  (375, 479, "ť"),
  (392, 392, "ṫṭṯṱẗ"),
  (411, 411, "ȑȓṙṛṝṟ"),
  (500, 500, "źżž"),
  (500, 556, "çýÿćĉċčĴķśŝşšŷșỳ"),
  (521, 521, "ṡṣṥṧṩ"),
  (525, 525, "ẑẓẕ"),
  (550, 550, "ḉ"),
  (556, 556, "àáâãäåèéêëāăąēĕėęěǻ"),
  (556, 611, "ñòóôõöùúûüĝğġģĥĹĻĽńņňōŏőũūŭůűų"),
  (557, 557, "ḶḸḺḼ"),
  (575, 575, "Ḟ"),
  (579, 579, "ǩḱḳḵ"),
  (592, 592, "ȳṽṿẋẍẏẙỵỷỹ"),
  (603, 603, "ṔṖ"),
  (611, 611, "ŢŤŹŻŽȚȲṪṬṮṰẎỴỶỸ"),
  (612, 612, "ơǒǫǭȍȏȫȭȯȱṍṏṑṓọỏốồổỗộớờởỡợ"),
  (613, 613, "ǎǟǡȁȃȧḁạảấầẩẫậắằẳẵặ"),
  (615, 615, "ȅȇȩḕḗḙḛḝẹẻẽếềểễệ"),
  (615, 719, "ď"),
  (632, 632, "ȄȆȨḔḖḘḚḜẸẺẼẾỀỂỄỆ"),
  (634, 634, "ưǔǖǘǚǜǹȕȗȟḣḥḧḩḫṅṇṉṋṳṵṷṹṻẖụủứừửữự"),
  (635, 635, "ǧǵḃḅḇḋḍḏḑḓḡṕṗṠṢṤṦṨ"),
  (656, 656, "ǨḰḲḴ"),
  (667, 667, "ÈÉÊËÝĒĔĖĘĚŚŜŞŠŶŸȘỲ"),
  (667, 722, "ÀÁÂÃÄÅĀĂĄĶǺ"),
  (684, 684, "ǍǞǠȀȂȦḀṼṾẠẢẤẦẨẪẬẮẰẲẴẶ"),
  (685, 685, "ẊẌẐẒẔ"),
  (686, 686, "ḂḄḆ"),
  (695, 695, "ȐȒṘṚṜṞ"),
  (698, 698, "Ḉ"),
  (722, 722, "ÇÑÙÚÛÜĆĈĊČĎĤŃŅŇŔŖŘŨŪŬŮŰŲ"),
  (722, 778, "ŵẁẃẅ"),
  (732, 732, "ǓǕǗǙǛȔȖṲṴṶṸṺỤỦ"),
  (748, 748, "ǸṄṆṈṊ"),
  (752, 752, "ȞḢḤḦḨḪ"),
  (770, 770, "ḊḌḎḐḒ"),
  (775, 775, "ǦǴḠ"),
  (778, 778, "ÒÓÔÕÖĜĞĠĢŌŎŐ"),
  (787, 787, "ǑǪǬȌȎȪȬȮȰṌṎṐṒỌỎỐỒỔỖỘ"),
  (818, 818, "ẇẉẘ"),
  (858, 858, "ƯỨỪỬỮỰ"),
  (863, 863, "ḾṀṂ"),
  (913, 913, "ƠỚỜỞỠỢ"),
  (944, 944, "ŴẀẂẄ"),
  (974, 974, "ḿṁṃ"),
  (989, 989, "ẆẈ"),
]

test "no accented letter is wider in a browser than it's measured to be" {
  (regular, bold, letters) = browser_widths[each(0..browser_widths.size)]
  style = each(Style.all)
  for letter in letters.chars {
    expect style.width("{letter}") >= style.size * if style.is_bold { bold } else { regular }
  }
}

test "a control character has the room of the sign that's drawn in its place" {
  expect Style.plain.width("{Char(u8(each(0..32)))}") == Style.plain.width("\u{fffd}")
}
