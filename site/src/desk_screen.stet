// The first screen, which has each region's coming odd days.
import icons { Icon }
import ../../src/account
import ../../src/calendar
import ../../src/regions { NamedRegion }
import ./layout { Shell }
import ./wording { Tags, day_text }

view DeskScreen() at "/" in Shell {
  live all_regions = await Server.regions.list()
  live is_lead = await Server.account.is_lead()

  <header>
    <hgroup>
      <h1>"Odd days ahead"</h1>
      <p>"Pick a coming day, and get the past days that are fit to compare with it."</p>
    </hgroup>
    if @is_lead {
      <a class="button" href="/new-region"><Icon name={icons.plus}/>"Add a region"</a>
    }
  </header>
  if @all_regions.is_empty() {
    <div class="empty">
      <Icon name={icons.map}/>
      <h2>"There are no regions yet"</h2>
      <p>
        if @is_lead {
          "Add the first, and then the desk can enter its holidays, school breaks and disruptions."
        } else {
          "Ask a desk lead to add the first."
        }
      </p>
    </div>
  }
  <div class="regions">
    for named in @all_regions { <RegionCard named={named}/> }
  </div>
}

view RegionCard(named: NamedRegion) {
  live coming = Server.calendar.coming(named.id)
  live name = named.region.name

  <article class="card stack">
    <h2><a href="/regions/{named.id}">{@name}</a></h2>
    if @coming is some(days) {
      if days.is_empty() {
        <p class="muted">"No odd day has been confirmed for the coming year."</p>
      }
      <ul class="odd-days">
        for day in days {
          <li>
            <a href="/regions/{named.id}?day={day.date}">
              <time>{day_text(day.date)}</time>
              <Tags tags={day.tags.filter(tag => tag.is_odd())}/>
            </a>
          </li>
        }
      </ul>
    }
    <div class="row">
      <a class="button small" href="/regions/{named.id}" aria-label="Compare a day in {@name}">
        "Compare another day"
      </a>
      <a
        class="button small ghost"
        href="/regions/{named.id}/calendar"
        aria-label="{@name}'s calendar"
      >
        "Calendar"
      </a>
    </div>
  </article>
}
