// Everyone who gives evidence, or whose account a witness repeats. A witness is called by their
// title or their short name.
pub table Villager | title: Str       | short_name: Str | role: Str {
  baker            | "Mr Bannock"     | "Bannock"       | "the baker"
  postmistress     | "Mrs Pell"       | "Pell"          | "the postmistress"
  innkeeper        | "Mr Tuck"        | "Tuck"          | "the innkeeper"
  vicar            | "Reverend Mole"  | "Mole"          | "the vicar"
  colonel          | "Colonel Bragg"  | "Bragg"         | "retired"
  teacher          | "Miss Larch"     | "Larch"         | "the schoolmistress"
  constable        | "Constable Hobb" | "Hobb"          | "on duty"
  doctor           | "Dr Fenn"        | "Fenn"          | "the physician"
  laundress        | "Widow Sudd"     | "Sudd"          | "the laundress"
  thatcher         | "Old Nat"        | "Nat"           | "the thatcher"
  child            | "Posy Tuck"      | "Posy"          | "aged seven"
  brother          | "Wilf Tuck"      | "Wilf"          | "aged nine"
  carrier          | "Jem Dray"       | "Jem"           | "the carrier"
  peddler          | "Ribbon Annie"   | "Annie"         | "the peddler"
}
