import ./assembler { assemble }

fn parsed(list: Str) -> List<Pc> {
  program = assemble("ld1 r1, [0]\nst1 [0], r1\nld8 r0, [r1]\nhalt") catch e { panic("{e}") }
  parse(list, program).keys().sorted()
}

test parsed {
  "all"   => [0, 2]
  "2"     => [2]
  "2,0,2" => [0, 2]
  "002"   => [2]
}

test "a malformed list is named whole" {
  list = each("", ",", "0,", ",0", "0,,2", "0, 2", "+2", "-0", "0x2", "2.0", "ALL", "all,2", "1,x")
  expect parsed(list) fails Problem.malformed(named) and named == list
}

test "the first position that holds no load is named" {
  position = each("1", "3", "4", "72057594037927937", "99999999999999999999")
  expect parsed("0,{position},5") fails Problem.no_load(named) and named == position
}

expect parse("all", Program { code: [] }).is_empty()
