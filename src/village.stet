// Everyone who gives evidence, or whose account a witness repeats.
pub table Villager | title: Str       | role: Str {
  baker            | "Mr Bannock"     | "the baker"
  postmistress     | "Mrs Pell"       | "the postmistress"
  innkeeper        | "Mr Tuck"        | "the innkeeper"
  vicar            | "Reverend Mole"  | "the vicar"
  colonel          | "Colonel Bragg"  | "retired"
  teacher          | "Miss Larch"     | "the schoolmistress"
  constable        | "Constable Hobb" | "on duty"
  doctor           | "Dr Fenn"        | "the physician"
  laundress        | "Widow Sudd"     | "the laundress"
  thatcher         | "Old Nat"        | "the thatcher"
  child            | "Posy Tuck"      | "aged seven"
  brother          | "Wilf Tuck"      | "aged nine"
  carrier          | "Jem Dray"       | "the carrier"
  peddler          | "Ribbon Annie"   | "the peddler"
}
