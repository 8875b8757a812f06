// What a depth-first search has left to try. That's kept as data, so that it can stop and go on.
import ./partial { Branch, Partial, Problem }
import ./score { score_of }
import ./site { Arrangement }
import ./study { Study }

// The next lead to follow is the last.
pub type Descent { leads: List<Lead> }

// A partial arrangement, or one of its branches. Its branches all share it.
data Lead { partial: Frozen<Partial>, branch: Branch? }

pub fn Descent.new(take start: Partial) -> Descent {
  claim every study: Study {
    if start.is_sound(study) {
      result.is_sound(study) and every rival: Arrangement {
        if start.can_become(study.site, rival) { result.can_reach(study, rival) }
      }
    }
  }

  claim if start.is_placed() { result.is_placed() }

  Descent { leads: [Lead { partial: Frozen.of(start), branch: none }] }
}

// Undoes `next`.
pub fn Descent.put_back(edit self, problem: Problem, take partial: Partial) {
  spec study = problem.study
  proved require @is_sound(study) and partial.is_sound(study)
  claim @is_sound(study)
  claim every rival: Arrangement {
    if (old self).can_reach(study, rival) or partial.can_become(study.site, rival) {
      @can_reach(study, rival)
    }
  }

  @leads.push(Lead { partial: Frozen.of(partial), branch: none })
}

// Adds the branches of a partial arrangement, with the most promising to be followed first.
pub fn Descent.branch_out(edit self, problem: Problem, take partial: Partial, cutoff: Int) {
  spec study = problem.study
  proved require @is_sound(study) and partial.is_sound(study)
  claim @is_sound(study)
  claim every rival: Arrangement {
    if (old self).can_reach(study, rival)
        or (old partial).can_become(study.site, rival) and score_of(study, rival) < cutoff {
      @can_reach(study, rival)
    }
  }

  branches = partial.branches(problem, cutoff)
  parent = Frozen.of(partial)
  for left, branch in reverse branches {
    invariant every rival: Arrangement {
      if (old self).can_reach(study, rival)
          or parent.can_become(study.site, rival)
            and any done in left..branches.size { branches[done].leads_to(study, rival) } {
        @can_reach(study, rival)
      }
    }

    @leads.push(Lead { partial: parent, branch })
  }
}

// Removes and returns the next partial arrangement that could score below the cutoff.
pub fn Descent.next(edit self, problem: Problem, cutoff: Int) -> Partial? {
  spec study = problem.study
  proved require @is_sound(study)
  claim @is_sound(study) and if result is some(partial) { partial.is_sound(study) }
  claim every rival: Arrangement {
    if (old self).can_reach(study, rival) and score_of(study, rival) < cutoff {
      result is some(partial)
        and (partial.can_become(study.site, rival) or @can_reach(study, rival))
    }
  }

  claim if (old self).is_placed() {
    @is_placed() and if result is some(partial) { partial.is_placed() }
  }

  loop {
    invariant @is_sound(study) and if (old self).is_placed() { @is_placed() }
    invariant every rival: Arrangement {
      if (old self).can_reach(study, rival) and score_of(study, rival) < cutoff {
        @can_reach(study, rival)
      }
    }

    lead = try @leads.pop()
    branch = lead.branch else return lead.partial.value
    if branch.bound >= cutoff { continue }
    var partial = copy lead.partial.value
    partial.place(problem, branch.antenna, branch.mount)
    return partial
  }
}

// The rest is for the claims.

pub spec fn Descent.is_sound(self, study: Study) -> Bool {
  every lead in @leads {
    lead.partial.is_sound(study)
      and if lead.branch is some(branch) { lead.partial.has_choice(branch.antenna, branch.mount) }
  }
}

// The rival is down one of the leads.
pub spec fn Descent.can_reach(self, study: Study, rival: [Size?]) -> Bool {
  any lead in @leads {
    lead.partial.can_become(study.site, rival)
      and if lead.branch is some(branch) { branch.leads_to(study, rival) }
  }
}

// Every lead is a finished arrangement, which takes no work.
pub spec fn Descent.is_placed(self) -> Bool {
  every lead in @leads { lead.branch is none and lead.partial.is_placed() }
}
