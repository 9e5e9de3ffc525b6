import ./lists { Row, Side }
import ./wedding { Wedding }

pub const home = "12 MG Road, Pune"
pub const elsewhere = "7 Park Street, Kolkata"

pub fn sample_wedding() -> Wedding {
  wedding.parse(
    "ceremony: Mehndi\nceremony: Sangeet\nceremony: Wedding\nspelling: Lakshmi, Laxmi\nspelling: Road, Rd"
  )
}

// Writes one row of a list.
pub fn row(guests: Str, address: Str = home, ceremonies: Str = "Wedding") -> Text {
  "\"{guests}\",\"{address}\",\"{ceremonies}\"\n"
}

// Reads the rows of the lists "a" and "b".
pub fn read_rows(first: Str, second: Str) -> List<Row> {
  header = "guests,address,ceremonies\n"
  wedding = sample_wedding()
  lists.parse("{header}{first}", :first, "a", wedding)
    + lists.parse("{header}{second}", :second, "b", wedding)
}
