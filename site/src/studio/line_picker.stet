import editing { Draft }
import text_search
import widgets/combobox { MultiSelect, Option }
import ../rules/line { Line, LineId }

// Picks some of `lines` by name, for one kind of rule. `search` is what's typed and not yet picked.
pub view LinePicker(
  label: Str,
  hint: Str,
  lines: [Line],
  edit ids: Draft<List<LineId>>,
  edit search: Text,
) {
  live chosen = @ids.filter_map(id => lines.first_where(line => line.id == id.value()))
  live matches = lines.filter(line => text_search.contains(line.name, @search))

  <div class="picker">
    <span><strong>"{label} "</strong><small class="muted">{hint}</small></span>
    <MultiSelect
      aria-label={label}
      chosen={@chosen.map(option_for)}
      options={@matches.map(option_for)}
      on.search={@search = value}
      on.change={@ids.set(value.filter_map(option => option.value.to_int()))}
    />
  </div>
}

fn option_for(line: Line) -> Option { Option { value: "{line.id}", label: line.name } }
