// The owner's old Python module, legacy/mast_calc.py. legacy.py answers the port by calling it.
import glue
import ./site { Arrangement, Leverage, Site }
import ./study { Study }

pub port Legacy {
  // Returns each antenna's leverage on each mount in each wind.
  leverages(site: Site) readonly within forever
    -> ok(List<List<List<Leverage>>>) | failed(glue.LibraryError)

  highest_free(site: Site) readonly within forever -> ok(Arrangement) | failed(glue.LibraryError)
}

pub data LegacyFailure { reason: Text }

const bad_answer = "it gave an answer that doesn't fit the site"

// Has the old module work out every leverage that the site could have.
pub fn study_site(site: Site) -> Study {
  claim if succeeds { result.site == site }
  claim if succeeds {
    any Legacy.leverages(asked) returned answer {
      asked == site and answer is :ok(leverages) and result.leverages == leverages
    }
  }

  match Legacy.leverages(site) {
    :ok(leverages) => Study.of(site, leverages) else fail LegacyFailure { reason: bad_answer }
    :failed(e) => fail LegacyFailure { reason: e.message }
    else => fail LegacyFailure { reason: bad_answer }
  }
}

// Returns the old rule's arrangement, in which each antenna gets the highest free mount.
pub fn old_arrangement(site: Site) -> Arrangement {
  claim if succeeds { site.can_hold(result) }
  claim if succeeds {
    any Legacy.highest_free(asked) returned answer {
      asked == site and answer is :ok(arrangement) and result == arrangement
    }
  }

  match Legacy.highest_free(site) {
    :ok(arrangement) if site.can_hold(arrangement) => arrangement
    :failed(e) => fail LegacyFailure { reason: e.message }
    else => fail LegacyFailure { reason: bad_answer }
  }
}
