// Sends a list a page at a time. The store takes a cursor from any range of the same index, and
// would skip the rows before it. So our cursors begin with the path of the list that gave them.
import codec
import server/http
import server/store

type PageSize = Int where 1 <= it <= 200

pub data Paging is http.Query { cursor: Text = "", limit: PageSize = 200 }

// `path` is the request's, and has to say which list this is. Any other list's cursor gets the
// first page.
pub fn Paging.page<K: store.SavedKey, V: Copy + Owned, O: store.Order<K, V, store.InMemory>, Item: Owned>(
  self,
  path: Str,
  take rows: store.Iter<K, V, store.InMemory, O>,
  to_item: fn(K, V) -> Item,
) -> store.Page<Item> {
  mark = "{codec.hex(path)}."
  var page =
    rows.page<Item>(@cursor.strip_prefix(mark) else "", @limit, (key, row) => to_item(key, row))
  page.next = page.next.map(cursor => mark + cursor)
  page
}
