// The layout in which an entry's faults are saved. It grew a field at a time, and users' files have
// every stage of it, so it stays as it is, and only this file knows it.
part of entries

// Before faults could move, no `site` was saved, and every fault was on site 0.
data SavedStanding { number: Int, kind: Kind, protection: List<Bool>, site: Size = 0 }
pub SavedStanding is Json

pub Standing is StandIn {
  fn stand_in(self) -> SavedStanding {
    site = @fault.site else panic("a standing has a site")
    SavedStanding { number: @fault.number, kind: @kind(), protection: @protection, site }
  }

  fn from_stand_in(take saved: SavedStanding) -> Standing? {
    SavedStanding { number, kind, protection, site } = take saved
    Standing { fault: Mention { number, kind, site }, protection }
  }
}

// An older repair has no `mentions`, so it kept only its faults' numbers, and its own step's site.
data SavedJob {
  number: Int,
  remedy: Remedy,
  faults: List<Int>,
  site: Size = 0,
  mentions: List<SavedMention> = [],
}

pub SavedJob is Json

data SavedMention { number: Int, kind: Kind, site: Size }
pub SavedMention is Json

pub Job is StandIn {
  fn stand_in(self) -> SavedJob {
    SavedJob {
      number: @fault.number,
      remedy: @remedy,
      faults: @repaired.map(it => it.number),
      site: @site(),
      mentions: @repaired.filter_map(it => SavedMention {
        number: it.number,
        kind: try it.kind,
        site: try it.site,
      }),
    }
  }

  fn from_stand_in(take saved: SavedJob) -> Job? {
    Job {
      fault: saved.mention_of(saved.number),
      remedy: saved.remedy,
      repaired: saved.faults.map(number => saved.mention_of(number)),
    }
  }
}

fn SavedJob.mention_of(self, number: Int) -> Mention {
  kept = @mentions.first_where(it => it.number == number)
  Mention { number, kind: kept?.kind, site: if number == @number { @site } else { kept?.site } }
}
