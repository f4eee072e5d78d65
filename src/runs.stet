// Finds the unbroken runs of named owners in a line. Everything that depends on them starts here.
import ./history
import ./timeline { Stay, fits_stays }

// A named owner, and the entries that follow by direct transfers. A gap or an unnamed owner ends a
// run, and so does a disputed semicolon, since that may be a gap. The audit never meets one of
// those, because a work with a contradiction isn't checked.
pub data Run { first_owner: Size, last_owner: Size, last: Size }

// Dealers who come before a run's first owner are in no run. The work then belongs to someone who
// isn't named.
pub fn runs_of(stays: [Stay]) -> List<Run> {
  claim every run in result { is_run(run, stays) }

  // **No named owner is left out,** and no run stops short.
  claim are_runs_of(result, stays)

  var runs = List<Run>(), is_owned = false
  for index, stay in stays {
    invariant if is_owned { runs.size > 0 and runs[runs.size - 1].last == index - 1 }
    invariant leave_no_owner_out(runs, index, stays)
    invariant every at, run in runs {
      (is_owned and at == runs.size - 1) or (run.last + 1 < index and is_break(stays[run.last + 1]))
    }

    is_named = stay.entry.is_named_owner()
    is_unnamed = stay.entry.role == :owner and not is_named
    if stay.arrival is not :direct or is_unnamed { is_owned = false }
    if is_named and not is_owned {
      runs.push(Run { first_owner: index, last_owner: index, last: index })
      is_owned = true
    } else if is_owned {
      edit run = runs[runs.size - 1]
      run.last = index
      if is_named { run.last_owner = index }
    }
  }

  runs
}

pub spec fn is_run(run: Run, stays: [Stay]) -> Bool {
  are_joined_owners(run.first_owner, run.last_owner, stays)
    and run.last_owner <= run.last < stays.size
    and every at in run.last_owner + 1..=run.last {
      stays[at].arrival is :direct and stays[at].entry.role == :dealer
    }
}

// Both are named owners. There's no gap between them, no semicolon that may be one, and no unnamed
// owner.
pub spec fn are_joined_owners(first: Int, last: Int, stays: [Stay]) -> Bool {
  opaque  // Most proofs only pass this along, and get lost in how names are compared.

  0 <= first <= last < stays.size
    and stays[first].entry.role == :owner
    and stays[last].entry.role == :owner
    and (every at in first + 1..=last { stays[at].arrival is :direct })
    and every at in first..=last {
      stays[at].entry.role == :dealer or stays[at].entry.is_named_owner()
    }
}

pub spec fn are_runs_of(runs: [Run], stays: [Stay]) -> Bool {
  opaque

  leave_no_owner_out(runs, stays.size, stays) and every run in runs {
    is_run(run, stays) and (run.last == stays.size - 1 or is_break(stays[run.last + 1]))
  }
}

// No run goes on into this entry.
spec fn is_break(stay: Stay) -> Bool {
  stay.arrival is not :direct or (stay.entry.role == :owner and not stay.entry.is_named_owner())
}

// The runs are in order, and have all the named owners among the first `count` entries.
spec fn leave_no_owner_out(runs: [Run], count: Int, stays: [Stay]) -> Bool {
  (every at, run in runs {
    are_successive(owner_before(at, runs), run.first_owner, stays)
  }) and are_successive(owner_before(runs.size, runs), count, stays)
}

// The last owner of the run before this one.
pub spec fn owner_before(at: Int, runs: [Run]) -> Size? { runs.get(at - 1)?.last_owner }

// `previous` is the last named owner before `next`, if there's any.
pub spec fn are_successive(previous: Size?, next: Int, stays: [Stay]) -> Bool {
  next <= stays.size
    and (if previous is some(owner) { owner < next and stays[owner].entry.is_named_owner() })
    and every at in 0..next {
      if stays[at].entry.is_named_owner() { previous is some(owner) and at <= owner }
    }
}

pub spec fn has_named_owner(day: Int, days: [Int], stays: [Stay]) -> Bool {
  opaque

  any index, stay in stays {
    stay.entry.is_named_owner() and history.began(index, days) <= day <= history.ended(index, days)
  }
}

// **One of a run's owners has the work on each day from its beginning to its end.**
pub proof fn has_owner_on(day: Int, days: [Int], stays: [Stay], first: Size, last: Size) {
  require fits_stays(days, stays), are_joined_owners(first, last, stays)
  require history.began(first, days) <= day <= history.ended(last, days)

  claim has_named_owner(day, days, stays)

  decreases last

  if day < history.began(last, days)
      and stays[first..last].find_last_where(stay => stay.entry.role == :owner) is some(offset) {
    has_owner_on(day, days, stays, first, first + offset)
  }
}
