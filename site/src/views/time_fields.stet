// A cue's in and out times, to set by hand.
import ../desk { Edge }
import ../rules/span { Time }
import ../rules/timecode
import ../rules/verdict { Verdict }
import ./leaving
import ./typed_time
import ./undo_keys

pub view TimeFields(cue: Verdict) {
  <div>
    <TimeField
      label="In time of cue {cue.number()}"
      at={cue.at}
      edge={:start}
      time={cue.span.start}
    />
    <TimeField label="Out time of cue {cue.number()}" at={cue.at} edge={:end} time={cue.span.end}/>
  </div>
}

view TimeField(label: Str, at: Int, edge: Edge, time: Time) {
  live typed = desk.typed_time(at, edge)

  <input
    aria-label={label}
    autocomplete="off"
    value={@typed else timecode.write(time)}
    on.input={desk.type_time(at, edge, value)}
    on.blur={leaving.leave_field(event.handle)}
    on.beforeinput={undo_keys.limit_browser_history(event.handle, @typed, timecode.write(time))}
    on.keydown={undo_keys.press_in_field(event, @typed)}
    on.keydown.enter={typed_time.keep_or_refuse()}
    on.keydown.escape={desk.drop_time()}
  />
}
