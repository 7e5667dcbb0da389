// One way to load a beam, for claims. A claim about every Loading covers every combination and
// every arrangement of live load.
import ./beam { Combination }
import ./rational { Rational, whole }

// The two multipliers, and which spans carry their live load. Spans past the end of `loaded` don't.
pub spec data Loading { dead: Rational, live: Rational, loaded: List<Bool> }

pub spec fn Loading.live_on(self, span: Int) -> Rational {
  if 0 <= span < @loaded.size and @loaded[span] { @live } else { whole(0) }
}

pub spec fn loading_of(combination: Combination, loaded: [Bool]) -> Loading {
  Loading { dead: combination.dead.value(), live: combination.live.value(), loaded }
}

pub spec fn unloaded() -> Loading { Loading { dead: whole(0), live: whole(0), loaded: [] } }

pub spec fn dead_alone() -> Loading { Loading { dead: whole(1), live: whole(0), loaded: [] } }

// No beam has more spans than this loads.
pub spec fn all_live_alone() -> Loading {
  opaque

  claim result.dead == whole(0), result.live == whole(1), result.loaded.size == Size.max_items()
  claim every is_loaded in result.loaded { is_loaded }

  Loading { dead: whole(0), live: whole(1), loaded: range_list(0, Size.max_items()).map(_ => true) }
}
