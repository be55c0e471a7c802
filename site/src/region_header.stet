// The top of each of a region's screens.
import locale
import ../../src/regions { RegionPage }

pub table Section | title: Str {
  compare         | "Compare"
  calendar        | "Calendar"
  entries         | "Entries"
  settings        | "Settings"
}

fn address(id: Str, section: Section) -> Href {
  if section == :compare { "/regions/{id}" } else { "/regions/{id}/{section.name}" }
}

// `children` has the screen's own buttons.
pub view RegionHeader(page: RegionPage, current: Section, children: view()) {
  live region = page.region

  <title>"{current.title} · {@region.name}"</title>
  <header>
    <hgroup>
      <h1>{@region.name}</h1>
      <p>"Weekend: {@region.weekend.title} · Records begin {locale.date(@region.records_begin)}"</p>
    </hgroup>
    children()
  </header>
  <nav class="sections" aria-label={@region.name}>
    for section in Section.all if section != :settings or page.may_change {
      <a href={address(page.id, section)} aria-current={if section == current { "page" }}>
        {section.title}
      </a>
    }
  </nav>
}
