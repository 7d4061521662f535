expect parse_login("login abc") == "abc"
expect parse_login("LOGIN") is none
expect parse("DANCE") fails :unknown
expect parse([0xff]) fails :unknown

test "topics are compared without their case or spacing" {
  expect parse("join  Type   Theory,GÖDEL , type theory") is :join(topics)
    and topics.join("|") == "type theory|gödel"
}

test "interests that are missing, too many, too long or unprintable are refused" {
  topics = each("", "a,,b", "a,b,c,d,e,f,g,h,i,j,k", "x".repeat(61), "a\u{1b}[2J")
  expect parse("JOIN {topics}") fails :interests
}
