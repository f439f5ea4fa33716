// The terms that the claims about a deadline's verdict are written in.
part of deadline

// Whether this is the first verdict that applies to a deadline.
pub spec fn is_judged(
  verdict: Verdict,
  day: Int,
  past: History,
  futures: Futures,
  has_forecast: Bool,
) -> Bool {
  days = day - past.last_day()
  match verdict {
    :already_past => days < 0
    :no_forecast => days >= 0 and not has_forecast
    :too_near => 0 <= days < 7 and has_forecast
    :chance(chance) => has_forecast
      and 1 <= chance.weeks <= 520
      and 7 * chance.weeks <= days < 7 * chance.weeks + 7
      and chance.percent == min(futures.percent_finished(chance.weeks), 99)
      and every plan in chance.plans {
        is_least_advice(plan, futures, chance.weeks)
          and counts_started(plan, past, past.open() - futures.open)
      }
  }
}

// Whether the further cuts that would do, of those that leave a ticket open, are the advised one
// and all that are larger.
spec fn is_least_advice(plan: Plan, futures: Futures, weeks: Int) -> Bool {
  if plan.advice is :cut(cut) and not (0 < cut.tickets < futures.open) { return false }
  every more in 0..futures.open {
    futures.less(more).meet(plan.confidence, weeks) == is_enough(more, plan.advice)
  }
}

// Whether the advice says that this many further tickets are enough to cut.
pub spec fn is_enough(more: Int, advice: Advice) -> Bool {
  match advice {
    :on_time => true
    :cut(cut) => more >= cut.tickets
    :out_of_reach => false
  }
}

// Cuts use up the first stage's tickets first, beginning with those that are already left out.
spec fn counts_started(plan: Plan, past: History, left_out: Int) -> Bool {
  :cut(cut) = plan.advice else return true
  waiting = past.days[past.days.size - 1].bands.first() else return false
  cut.started == max(left_out + cut.tickets - waiting, 0) - max(left_out - waiting, 0)
}
