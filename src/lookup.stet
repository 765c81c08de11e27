// Looks up the names in a draft's steps, to find what each one asks for.
import ./draft { Draft, ListedStep, Mistake }
import ./recipe { Source }
import ./usage { Ask, Names }

// One step's request for an ingredient or a preparation.
pub data Taker { step: Size, line: Int, ask: Ask }

// The same requests in two orders: what each step names, and who takes from each source.
pub data Requests { sources: List<List<Source>>, takers: Map<Source, List<Taker>> }

pub spec fn times_named(sources: [List<Source>], source: Source) -> Int {
  sources.sum(named => named.count(each => each == source))
}

// A step's name is only added once its uses have been read, so no recipe can go round in a circle.
pub fn find_requests(listed: Draft) -> Requests {
  claim if succeeds { result.sources.size == listed.steps.size }
  claim if succeeds {
    every at, named in result.sources {
      named.size == listed.steps[at].uses.size and every source in named { source.is_before(at) }
    }
  }

  claim if succeeds {
    every source, own in result.takers {
      0 < own.size and own.size == times_named(result.sources, source)
    }
  }

  var names = Names(), sources = List<List<Source>>(), takers = Map<Source, List<Taker>>()
  for at, each in listed.ingredients { add_name(edit names, each.line, each.name, :ingredient(at)) }

  for at, step in listed.steps {
    invariant sources.size == at and names.are_before(at)
    invariant every source: Source {
      (takers.get(source)?.size else 0) == times_named(sources, source)
    }

    sources.push(add_takers(names, at, step, edit takers))
    add_name(edit names, step.line, step.name, :step(at))
  }

  Requests { sources, takers }
}

// Returns the sources that a step names, and makes it a taker of each.
fn add_takers(
  names: Names,
  at: Size,
  step: ListedStep,
  edit takers: Map<Source, List<Taker>>,
) -> List<Source> {
  proved require names.are_before(at) and every _, own in takers { own.size > 0 }
  claim if succeeds {
    result.size == step.uses.size and every source in result { source.is_before(at) }
  }

  claim if succeeds {
    every _, own in takers { own.size > 0 }
  }

  claim if succeeds {
    every source: Source {
      (takers.get(source)?.size else 0)
        == ((old takers).get(source)?.size else 0) + result.count(each => each == source)
    }
  }

  line = step.line
  var named = List<Source>()
  for text in step.uses {
    used = names.read(text)
      else fail Mistake { line, message: "'{text}' isn't an ingredient or an earlier step" }
    edit others = takers.get_or_insert(used.source, [])
    if others.last()?.step == at {
      fail Mistake { line, message: "'{text}' repeats something that this step already uses" }
    }

    others.push(Taker { step: at, line, ask: used.ask })
    named.push(used.source)
  }

  named
}

fn add_name(edit names: Names, line: Int, name: Str, source: Source) {
  if not names.add(name, source) {
    fail Mistake { line, message: "the name '{name}' is already taken" }
  }
}
