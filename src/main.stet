// mast [--cheapest | --budget N] [--effort N] [--kn] SITE
//
// Reads a mast's description, and prints the old rule's arrangement beside a proposed one.
import cli
import io
import system
import tasks
import ./costs
import ./goal { Goal }
import ./legacy
import ./report
import ./rules
import ./search { Effort }
import ./site { Budget }
import ./site_file
import ./units { Unit }
import ./verdict { Verdict }

type Rounds = Int where 1 <= it <= 1_000_000

const work_per_round = 400_000_000  // This takes roughly a second.

// Finds out whether every antenna fits on a mast, and where each should go.
data Options {
  site: cli.File,       // the mast, its antennas and the winds, in JSON
  effort: Rounds = 10,  // how long to search, very roughly in seconds
  cheapest: Bool,       // propose the cheapest arrangement, and not the lightest
  budget: Budget?,      // propose the lightest whose moves cost N or less
  kn: Bool,             // give loads and limits in kN·m, and not N·m
}

Options is cli.Cli {
  site as "SITE", effort as "--effort N", budget as "--budget N"
}

fn Options.goal(self) -> Goal {
  if @budget is some(budget) { :within(budget) } else if @cheapest { :cheapest } else { :lightest }
}

fn Options.unit(self) -> Unit {
  if @kn { :kilonewton_metres } else { :newton_metres }
}

table exit_code_of(answer: Verdict) -> u8 {
  :fits(_)                               => 0
  :no_room(_)                            => 1
  :undecided(_) or :maybe_over_budget(_) => 3
  :over_budget(_)                        => 5
}

const exit_bad_input: u8 = 2
const exit_failed: u8 = 4

// Prints the message on standard error, with any control characters escaped, and returns the code.
fn report_error(exit_code: u8, message: Str) -> u8 {
  io.report(exit_code, "mast: {system.unquoted_line(message)}")
}

fn main() -> u8 {
  // The site that's judged is the one in the file, with the leverages that Python gave for it.
  claim before verdict.decide_for(study, _, _, _) {
    (any io.read(_, _) returned source { site_file.is_site_in(source, study.site) })
      and legacy.study_site(study.site) returned study
  }

  // It's judged by the goal that the command line gives.
  claim before verdict.decide_for(_, wanted, _, _) {
    any cli.read<Options>(_) returned asked {
      match wanted {
        :lightest => not asked.cheapest and asked.budget is none
        :cheapest => asked.cheapest and asked.budget is none
        :within(budget) => not asked.cheapest and asked.budget == budget
      }
    }
  }

  // The search gets the effort that was asked for. So --kn changes nothing that it's given.
  claim before verdict.decide_for(_, _, effort, _) {
    any cli.read<Options>(_) returned asked {
      effort.rounds == asked.effort and effort.work_per_round == work_per_round
    }
  }

  // The report is in kilonewton metres just when --kn is given.
  claim before report.report(_, _, _, _, unit) {
    any cli.read<Options>(_) returned asked { (unit is :kilonewton_metres) == asked.kn }
  }

  // The report and the exit code give the verdict on that site.
  claim before report.report(study, old_arrangement, answer, wanted, _) {
    verdict.decide_for(study, wanted, _, old_arrangement) returned answer
      and legacy.old_arrangement(study.site) returned old_arrangement
  }

  // No two antennas are offered the same place, whatever the faces are called.
  claim before report.report(study, _, answer, _, _) {
    if answer is :fits(offer) { rules.has_own_places(study.site, offer.arrangement) }
  }

  // Once any tenant is listed, nobody is taken off the air without a listed outage to pay for it.
  claim before report.report(study, _, answer, _, _) {
    if answer is :fits(offer) and not study.site.outages.is_empty() {
      every antenna in 0..study.site.antennas.size {
        if costs.is_move(study.site, offer.arrangement, antenna) {
          any outage in study.site.outages { outage.antennas.has(antenna) }
        }
      }
    }
  }

  // The old rule's arrangement, which the report shows, never beats the verdict above it.
  claim before report.report(study, old_arrangement, answer, wanted, _) {
    answer.is_as_good_as(study, wanted, old_arrangement)
  }

  claim before io.write_stdout(text) {
    any report.report returned written { text == written }
  }

  claim every verdict.decide_for returned answer {
    result == exit_failed
      or (result == 0) == (answer is :fits(_))
        and (result == 1) == (answer is :no_room(_))
        and (result == 5) == (answer is :over_budget(_))
  }

  // Only a verdict whose report was printed exits with a verdict's code, apart from `--help`.
  claim result is 2 | 4
    or result == 0 and io.read never called
    or verdict.decide_for returned _ and io.write_stdout returned _

  options = cli.read<Options>("mast") catch e { return cli.report(e) }
  if options.cheapest and options.budget is not none {
    return cli.report(cli.invalid("mast", "give --cheapest or --budget, and not both"))
  }

  source = io.read(options.site.path()) catch e { return report_error(exit_bad_input, "{e}") }
  site = site_file.parse(source) catch e {
    return report_error(exit_bad_input, "{options.site}: {e.message}")
  }

  // A call panics if Python crashes or exits during it.
  (study, old_arrangement) = tasks.isolated(() => {
    (legacy.study_site(site), legacy.old_arrangement(site))
  }) catch e {
    reason = match e {
      legacy.LegacyFailure(failure) => failure.reason
      tasks.StopReport(_) => "it crashed, or ran out of memory"
    }

    return report_error(exit_failed, "the Python module failed: {reason}")
  }

  effort = Effort { rounds: options.effort, work_per_round }
  answer = verdict.decide_for(study, options.goal(), effort, old_arrangement)
  output = report.report(study, old_arrangement, answer, options.goal(), options.unit())
  io.write_stdout(output) catch e {
    return report_error(exit_failed, "the report is incomplete: {e}")
  }

  exit_code_of(answer)
}
