// The fields for what a trial or a real run changed, which a form passes on as `lines`. They start
// blank, so that nobody confirms a number that they haven't checked.
import icons { Icon }
import ../../share/counts { Counts, max_tables }

pub view ResultFields(expected: Counts) {
  // The numbers of the lines for other tables, which follow those of the listed ones.
  var extra_rows: List<Int> = []
  var next_row = max_tables

  <div class="results">
    for row, table in expected.keys() key table {
      <div>
        <input type="hidden" name="lines[{row}].table" value={table}/>
        <label class="result">
          <span class="table-name">{table}</span>
          <input
            name="lines[{row}].rows"
            inputmode="numeric"
            placeholder="Rows"
            autocomplete="off"
            required
          />
        </label>
      </div>
    }
    for i, row in @extra_rows key row {
      <div class="result extra">
        <div>
          <input
            class="table-name"
            name="lines[{row}].table"
            aria-label="Other table {i + 1}"
            placeholder="Table"
            required
          />
        </div>
        <button
          type="button"
          class="ghost icon small"
          aria-label="Remove other table {i + 1}"
          on.click={@extra_rows.retain(other => other != row)}
        >
          <Icon name={icons.x}/>
        </button>
        <div>
          <input
            name="lines[{row}].rows"
            aria-label="Rows in other table {i + 1}"
            inputmode="numeric"
            placeholder="Rows"
            autocomplete="off"
            required
          />
        </div>
      </div>
    }
    <button
      type="button"
      class="link"
      on.click={
        @extra_rows.push(@next_row)
        @next_row += 1
      }
    >
      "Another table changed too"
    </button>
  </div>
}
