// A region is an area whose demand is forecast as one, and which has its own calendar.
import ./dates { Day }

pub type RegionName = Text
  where not it.is_blank() and it.char_count() <= 60, "Enter a name of up to 60 characters."

pub table Weekend     | title: Str {
  saturday_and_sunday | "Saturday and Sunday"
  friday_and_saturday | "Friday and Saturday"
  thursday_and_friday | "Thursday and Friday"
  friday_only         | "Friday only"
  saturday_only       | "Saturday only"
  sunday_only         | "Sunday only"
}

pub data Region {
  name: RegionName,
  weekend: Weekend = :saturday_and_sunday,
  time_zone: Text,     // An IANA name, such as Europe/Berlin.
  records_begin: Day,  // The desk vouches for its entries from this day on.
}
