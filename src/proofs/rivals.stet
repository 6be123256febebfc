part of rivals

spec fn Contender.is_from(self, scale: Scale) -> Bool {
  scale.group.machines.get(@machine)?.year == @year
    and identical(@speed, scale.speed(@machine))
    and identical(@whisker, whisker_of(scale, @machine))
}

spec fn Contender.is_finite(self) -> Bool { @speed.is_finite() and @whisker.is_finite() }

spec fn is_ordered(all: [Contender], longest_whisker: F64) -> Bool {
  (every i in 0..all.size, j in 0..i { all[j].speed <= all[i].speed })
    and every one in all { one.is_finite() and one.whisker <= longest_whisker }
}

// Whether these are all the scale's machines, slowest first, and none has a longer whisker.
spec fn is_lineup(scale: Scale, all: [Contender], longest_whisker: F64) -> Bool {
  (every one in all { one.is_from(scale) })
    and (every machine in 0..scale.group.machines.size {
      any one in all { one.machine == machine }
    })
    and (not has_finite_figures(scale) or is_ordered(all, longest_whisker))
}

spec fn is_no_rival(scale: Scale, holder: Contender, other: Contender) -> Bool {
  lead = holder.speed - other.speed
  other.year >= holder.year
    or lead > holder.whisker + other.whisker
    or not (lead / scale.margin_from(scale.probe(holder.machine), other.machine) <= 1.0)
}

proof fn no_rival_is_solid(
  scale: Scale,
  holder: Contender,
  all: [Contender],
  longest_whisker: F64,
) {
  require holder.is_from(scale), is_lineup(scale, all, longest_whisker)
  require every other in all {
    other.speed >= holder.speed or is_no_rival(scale, holder, other)
  }

  claim is_solid(scale, holder.machine)
}

proof fn times_one(limit: F64, lead: F64, margin: F64) {
  claim if limit == 1.0 { (lead > limit * margin) == (lead > margin) }
}

proof fn rest_are_clear(
  scale: Scale,
  holder: Contender,
  all: [Contender],
  longest_whisker: F64,
  at: Int,
) {
  require 0 <= at < all.size, is_ordered(all, longest_whisker), holder.is_finite()
  require holder.speed - all[at].speed > holder.whisker + longest_whisker
  claim every i in 0..=at { is_no_rival(scale, holder, all[i]) } by {
    margin_shrinks(holder.whisker, longest_whisker, all[i].whisker)
  }
}

proof fn margin_shrinks(whisker: F64, longest: F64, other: F64) {
  require whisker.is_finite(), other.is_finite(), other <= longest
  claim whisker + other <= whisker + longest
}
