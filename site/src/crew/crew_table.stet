// A table whose search ignores the same differences as the search of the entries. data_table still
// does the searching, but is given what was typed, and each row's texts, once they're folded.
import fields
import extra/data_table { Column, Query, Sort }
import /share/searching

data Searchable<T> { row: T, folded: Text }

Searchable<T: fields.Fields> is fields.Fields

fn searchable<T: fields.Fields + Owned + Copy>(row: T) -> Searchable<T> {
  texts = fields.values(row).filter(it => it.value is :text(_)).map(it => it.text)
  Searchable { row: copy row, folded: searching.folded(texts.join(" ")) }
}

fn searchable_column(column: Column) -> Column {
  if column.is_actions { return copy column }
  Column { ..column, field: "row.{column.field}", also_shows: ["folded"] }
}

// `cell` is given a row, a column's field, and what that cell would show by default.
pub view CrewTable<T: fields.Fields + Owned + Copy>(
  rows: List<T>,
  id_of: fn(T) -> Int,
  columns: [Column],
  sort_by: Str,
  is_descending: Bool = false,
  label: Str,
  empty: Str = "",
  cell: view(T, Text, Text) = view(_row, _field, text) { {text} },
) {
  var query = Query {}
  live searchable_rows = rows.map(row => searchable(row))
  live searchable_columns = columns.map(searchable_column)
  live table = data_table.table(
    @searchable_rows,
    it => "{id_of(it.row)}",
    @searchable_columns,
    Query { ..@query, search: searching.folded(@query.search) },
    default_sort: Sort { field: "row.{sort_by}", is_descending }.text(),
    on.query: show(value),
  )

  // The box keeps what was typed, unless the table has cleared the search.
  fn show(next: Query) {
    @query = Query { ..next, search: if next.search.is_empty() { "" } else { @query.search } }
  }

  <div class="stack">
    <div class="row">
      // "Clear filters" moves the focus to this id.
      <input
        id="table-search-{@table.id}"
        class="search"
        type="search"
        aria-label="Search"
        placeholder="Search"
        value={@query.search}
        on.input={@query = @query.with_search(value)}
      />
      for column in @searchable_columns if column.filter key column.field {
        <data_table.Filter table={@table} field={column.field}/>
      }
      if @query.is_filtered() {
        <button class="ghost" on.click={@query = @query.unfiltered()}>"Reset"</button>
      }
      <div class="end wide-only"><data_table.ColumnChooser table={@table}/></div>
    </div>
    <data_table.Table table={@table} label={label} empty={empty}>
      // Table's own body would use `cell` in two places, which `stet build` refuses.
      view body() {
        <data_table.Rows table={@table}>
          view row(index, row) {
            <data_table.TableRow table={@table} index={index} row={row}>
              view cell(it, field) {
                cell(it.row, field.strip_prefix("row.") else field, @table.cell_text(it, field))
              }
            </data_table.TableRow>
          }
        </data_table.Rows>
      }
    </data_table.Table>
    <data_table.Footer table={@table}/>
  </div>
}
