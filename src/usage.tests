import ./samples { measure }

fn pantry() -> Names {
  var names = Names()
  for at, name in ["sugar", "Brown sugar", "00 flour", "cream of tartar", "eggs", "crème"] {
    expect names.add(name, :ingredient(at))
  }

  names
}

fn measured(at: Size, text: Str) -> Usage {
  Usage { source: :ingredient(at), ask: :measured(measure(text)) }
}

test "reads each way of asking" {
  expect pantry().read("SUGAR") == Usage { source: :ingredient(0), ask: :all }
  expect pantry().read("held sugar")?.ask == :held
  expect pantry().read("Rest of sugar")?.ask == :rest
  expect pantry().read("1/3 of sugar")?.ask == :share(Fraction(1, 3))
  expect pantry().read(each("1/3 cup sugar", "1/3 cup of sugar")) == measured(0, "1/3 cup")
  expect pantry().read("1 1/2 fl oz of sugar") == measured(0, "1 1/2 fl oz")
  expect pantry().read(each("1 eggs", "1 of eggs")) == measured(4, "1")
}

test "a share may be asked for in capitals" {
  expect pantry().read("1/3 OF SUGAR")?.ask == :share(Fraction(1, 3))
}

test "a name may have spaces, digits or 'of' in it" {
  expect pantry().read("50 g brown sugar") == measured(1, "50 g")
  expect pantry().read("50 g 00 flour") == measured(2, "50 g")
  expect pantry().read("1/2 of cream of tartar")?.source == :ingredient(3)
}

test "a name that only ends like a known one is unknown" {
  expect pantry().read(each("icing sugar", "some of sugar", "flour", "1/0 of sugar")) is none
}

test "a name is taken however it's typed" {
  var names = pantry()
  expect not names.add(each("Sugar", "cre\u{300}me"), :step(0))
}
