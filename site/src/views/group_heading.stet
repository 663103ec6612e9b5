import icons { Icon }
import extra/data_table { Group }
import widgets/toasts
import ../desk
import ../listing
import ../rules/reading { Remedy }
import ../rules/verdict { Tally }

fn title(remedy: Remedy) -> Str {
  if remedy == :leave { "Leave alone" } else { remedy.label }
}

pub view GroupHeading(group: Group) {
  live cues = group.positions.filter_map(at => desk.verdicts.get(at))
  live tally = verdict.tally(@cues)

  fn stretch() {
    count = @tally.to_stretch
    desk.stretch_together(@cues.map(cue => cue.at))
    listing.rearrange()
    toasts.show("Stretched {count.with_noun("cue", "cues")}. One Undo takes it back.")
  }

  remedy = Remedy.from_name(group.name) else return

  <tr class="group">
    <td colspan={listing.table.visible_columns.size}>
      <div>
        <button
          class="plain fold"
          aria-label="{title(remedy)} group"
          aria-expanded={not group.is_folded}
          on.click={listing.grouping.set_folded(group, not group.is_folded)}
        >
          <Icon name={if group.is_folded { icons.chevron_right } else { icons.chevron_down }}/>
          {title(remedy)}
        </button>
        <p>"{@tally.cues.with_noun("cue", "cues")}, {outlook(@tally)}"</p>
        if @tally.to_stretch > 0 {
          <button class="primary" on.click={stretch()}>{stretch_label(@tally)}</button>
        }
      </div>
    </td>
  </tr>
}

fn outlook(tally: Tally) -> Text {
  if tally.excess > 0 {
    return "with {tally.excess.with_noun("character", "characters")} to go"
  }

  if 0 < tally.to_stretch < tally.cues { return "with {tally.to_stretch} still to stretch" }
  if 0 < tally.to_retime < tally.cues { return "with {tally.to_retime} still to retime" }
  if tally.to_retime > 0 { return "too brief even with the silence that's left" }
  if tally.to_stretch > 0 { "which spare time will cure" } else { "which can be read in time" }
}

fn stretch_label(tally: Tally) -> Text {
  if tally.to_stretch < tally.cues { return "Stretch the {tally.to_stretch} ready" }
  if tally.cues == 1 { "Stretch it" } else { "Stretch all {tally.cues}" }
}
