// All that's worked out about a route, before any of it is written down.
import ./all_nights { AllNights }
import ./calendar { Calendar }
import ./forecast
import ./fraction { Fraction }
import ./ratio
import ./relief { Plan }

pub data Findings {
  alone: AllNights,
  stranded_alone: Fraction,
  placed: Plan?,  // none if no relief bus is placed
}

// A relief bus is placed just when it has room, and someone can be left.
pub spec fn needs_relief_bus(calendar: Calendar) -> Bool {
  calendar.stranded(none).above != 0 and calendar.layout().capacity.relief > 0
}

// The figures are those with no relief bus, and with one from the chosen start if it's needed.
pub spec fn Findings.are_true(self, calendar: Calendar) -> Bool {
  @alone.are_true(calendar, none)
    and @stranded_alone.value().same_as(calendar.stranded(none))
    and (@placed is not none) == needs_relief_bus(calendar)
    and if @placed is some(plan) { is_true_plan(plan, calendar) } else { true }
}

spec fn is_true_plan(plan: Plan, calendar: Calendar) -> Bool {
  stops = calendar.layout().stops.size
  fewest = calendar.stranded(plan.start)
  plan.stranded.size == stops
    and plan.start < stops
    and plan.forecasts.are_true(calendar, plan.start)
    and plan.stranded[plan.start].value().same_as(fewest)
    and every other in 0..stops { not calendar.stranded(other).is_below(fewest) }
}

// The index of the stop where the relief bus joins.
pub fn Findings.start(self) -> Size? { @placed?.start }

pub fn Findings.of(calendar: Calendar) -> Findings {
  claim result.are_true(calendar)
  claim (relief.plan(calendar, _) called) == needs_relief_bus(calendar)

  alone = all_nights.without_relief(calendar)
  stranded_alone = forecast.stranded(alone.overall.tallies)
  proof ratio.same_through(
    stranded_alone.value(),
    forecast.total(alone.overall.tallies, :left),
    calendar.stranded(none),
  )
  can_help = not stranded_alone.is_zero() and calendar.layout().capacity.relief > 0
  placed: Plan? = if can_help { relief.plan(calendar, alone) } else { none }
  Findings { alone, stranded_alone, placed }
}
