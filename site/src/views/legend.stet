import ../rules/rations { Source }

table source_label(source: Source) -> Str {
  :unsent_box      => "Box to pack"
  :mailed_box      => "Mailed box"
  :purchase        => "Bought in town"
  :recorded        => "Recorded"
  :top_up          => "Top-up purchase"
  :recorded_top_up => "Recorded top-up"
}

// The key to the colors that food has on every screen.
pub view Legend() {
  <ul class="legend" aria-label="Where food comes from">
    for source in Source.all { <li data-kind={source.name}>{source_label(source)}</li> }
  </ul>
}
