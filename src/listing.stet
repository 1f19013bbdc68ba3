// Pages of entries, in the order of counting.
import format
import json { Json }
import sql { Row }
import server/db { Page, Tx }
import ./access
import ./entry { Entry }
import ./inputs { Paging }

// A page is sorted by its rows' fields, so this adds the slot, which isn't sent.
pub data Listed is Row { saved: format.Flat<Entry>, slot: Int = 0 }
Listed is Json { skip slot }

// Returns a page of the entries in a period.
pub fn page(
  edit tx: Tx,
  take entries: sql.Rows<access.Entries>,
  from: Moment?,
  until: Moment?,
  paging: Paging,
) -> Page<Listed> {
  var rows = entries
  if from is some(start) { rows = rows.where("at >= {start}") }
  if until is some(end) { rows = rows.where("at < {end}") }
  listed: sql.Rows<Listed> = "select *, {entry.slot} as slot from {rows}"
  tx.page<Listed>(listed, "at, slot, id", paging.page())
}
