// In Liberation Sans an accented i is 278 thousandths wide, and a plain one 222.
test "an accent can make its letter wider" { expect Style.plain.width("í") >= 278 * 16 }
