// Lists are sent a page at a time. A page's `next` is the `from` of the one after it.
import json { Json }
import time { Date }
import server/http
import server/store

pub type PageSize = Int where 1 <= it <= 200
pub data Paging is http.Query { from: Text = "", limit: PageSize = 50 }

// For a list that can leave out what was over before the day `since`.
pub data DatedPaging is http.Query { since: Date?, from: Text = "", limit: PageSize = 50 }

pub data Page<Item> { items: List<Item>, next: Text? }
pub Page<Item: Json> is Json { writes_null = true }

pub fn of<Item: Owned>(take page: store.Page<Item>) -> Page<Item> {
  Page { items: take page.items, next: take page.next }
}
