// Finds the open entries that give the same thing on the same date, which are an entry's twins.
// duplicates.stet then says what becomes of the entry.
part of state

// Returns what a new entry is to say, and the one that it joins, if any.
fn State.settle_new(self, region_id: Str, facts: Facts) -> duplicates.Settled {
  claim succeeds == @has_room_for(region_id, facts)
  claim if succeeds { duplicates.is_as_typed(result.facts, facts) }
  claim if succeeds {
    every span: Span {
      result.facts.gives(span, retracted: []) == @keeps(region_id, facts, span)
    }
  }

  claim if succeeds and result.joins is some(twin) {
    @entries.row(twin.id) is some(saved)
      and saved.status.is_open
      and @is_all_in(saved, region_id, facts)
  }

  claim every id: Text, span: Span {
    if succeeds
        and @keeps(region_id, facts, span)
        and @entries.row(id) is some(saved)
        and is_open_for(saved, region_id, facts, span) {
      result.joins?.id == id
    }
  }

  found = @twins(region_id, facts)
  prove every date: Day {
    if facts.yearly is some(typed) {
      is_taken = any it in found {
        it.date.year == date.year and it.facts.yearly is none and it.status == :confirmed
      }

      @keeps(region_id, facts, Span.one_day(date))
        == (typed.gives(date, retracted: []) and not is_taken)
    }
  }

  prove every twin in found {
    if facts.yearly is not none and @entries.row(twin.id) is some(saved) {
      has_each = every date: Day {
        if @keeps(region_id, facts, Span.one_day(date)) {
          any it in found { it.date == date and it.id == twin.id }
        }
      }

      has_each == @is_all_in(saved, region_id, facts)
    }
  }

  settled = duplicates.settle(facts, found, still_out: [])
  prove every span: Span {
    settled.facts.gives(span, retracted: []) == @keeps(region_id, facts, span)
  }

  prove every twin in found {
    if facts.yearly is not none and @keeps(region_id, facts, Span.one_day(twin.date)) {
      @entries.row(twin.id) is some(saved)
        and @is_all_in(saved, region_id, facts)
        and duplicates.has_same_day_off(saved.facts, facts)
    }
  }

  settled
}

// Returns what a corrected entry is to say. It never joins another.
fn State.settle_correction(self, id: Str, saved: Entry, facts: Facts) -> Facts {
  claim if succeeds { duplicates.is_as_typed(result, facts) }
  claim every span: Span {
    if succeeds and result.gives(span, retracted: []) {
      @has_just_one(saved.region_id, facts, span, id)
    }
  }

  others = @twins(saved.region_id, facts).filter(it => it.id != id)
  settled = duplicates.settle(facts, others, duplicates.still_left_out(saved.facts, facts))
  if settled.joins is some(twin) { fail duplicates.would_repeat(twin) }
  settled.facts
}

// Returns the open entry, if there is one, for each date or run of days that `facts` gives.
fn State.twins(self, region_id: Str, facts: Facts) -> List<Twin> {
  claim every twin in result {
    any span: Span {
      facts.gives(span, retracted: []) and @is_twin(twin, region_id, facts, span)
    }
  }

  claim every span: Span {
    if facts.gives(span, retracted: []) { @is_listed(result, region_id, facts, span) }
  }

  claim duplicates.has_one_for_each_date(result)

  (key, spans) = (name_key(facts.name), facts.spans(retracted: []))
  var found = List<Twin>()
  for done, next in spans {
    invariant every span in spans[..done] { @is_listed(found, region_id, facts, span) }

    if @twin(region_id, facts, key, next) is some(twin) { found.push(twin) }
  }

  found
}

// `key` is the name's, so that it's worked out only once.
fn State.twin(self, region_id: Str, facts: Facts, key: Str, span: Span) -> Twin? {
  proved require key == name_key(facts.name)
  claim if result is some(twin) { @is_twin(twin, region_id, facts, span) }
  claim every id: Text {
    if @entries.row(id) is some(saved) and is_open_for(saved, region_id, facts, span) {
      result?.id == id
    }
  }

  (id, saved) = try @entries.find(it => it.identity, identity(region_id, facts.kind, key, span))
  Twin { date: span.first, id, facts: saved.facts, status: saved.status }
}

// ## What the claims mean

spec fn is_named_as(saved: Entry, region_id: Str, typed: Facts) -> Bool {
  saved.region_id == region_id
    and saved.facts.kind == typed.kind
    and name_key(saved.facts.name) == name_key(typed.name)
}

spec fn is_open_for(saved: Entry, region_id: Str, facts: Facts, span: Span) -> Bool {
  saved.status is :waiting | :confirmed
    and is_named_as(saved, region_id, facts)
    and saved.gives(span)
}

// Whether no entry but `id` is open for this thing.
spec fn State.has_just_one(self, region_id: Str, facts: Facts, span: Span, id: Str) -> Bool {
  every other_id: Text {
    if @entries.row(other_id) is some(other) and is_open_for(other, region_id, facts, span) {
      other_id == id
    }
  }
}

spec fn State.is_twin(self, twin: Twin, region_id: Str, facts: Facts, span: Span) -> Bool {
  @entries.row(twin.id) is some(saved)
    and is_open_for(saved, region_id, facts, span)
    and twin.date == span.first
    and twin.facts == saved.facts
    and twin.status == saved.status
    and @has_just_one(region_id, facts, span, twin.id)
}

spec fn State.is_listed(self, listed: [Twin], region_id: Str, facts: Facts, span: Span) -> Bool {
  every id: Text {
    if @entries.row(id) is some(saved) and is_open_for(saved, region_id, facts, span) {
      any twin in listed { twin.id == id and twin.date == span.first }
    }
  }
}

spec fn makes_way(facts: Facts, saved: Entry) -> Bool {
  facts.yearly is not none and saved.facts.yearly is none and saved.status == :confirmed
}

// Whether this is one of its dates, and isn't to be left out.
spec fn State.keeps(self, region_id: Str, facts: Facts, span: Span) -> Bool {
  facts.gives(span, retracted: []) and not any id: Text {
    @entries.row(id) is some(saved)
      and is_open_for(saved, region_id, facts, span)
      and makes_way(facts, saved)
  }
}

spec fn State.is_all_in(self, saved: Entry, region_id: Str, facts: Facts) -> Bool {
  every span: Span {
    if @keeps(region_id, facts, span) { is_open_for(saved, region_id, facts, span) }
  }
}

spec fn State.is_partly_in(self, saved: Entry, region_id: Str, facts: Facts) -> Bool {
  any span: Span {
    @keeps(region_id, facts, span) and is_open_for(saved, region_id, facts, span)
  }
}

// A yearly holiday has to keep a year, and be able to join any entry that shares a date with it.
pub spec fn State.has_room_for(self, region_id: Str, facts: Facts) -> Bool {
  has_a_year = any span: Span { @keeps(region_id, facts, span) }
  may_join_each = every id: Text {
    if @entries.row(id) is some(saved) and @is_partly_in(saved, region_id, facts) {
      @is_all_in(saved, region_id, facts) and duplicates.has_same_day_off(saved.facts, facts)
    }
  }

  facts.yearly is none or (has_a_year and may_join_each)
}
