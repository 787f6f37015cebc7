// Shows where every result went. The two runs are at the sides, and the categories between them.
import ../desk
import ../navigation
import ../rules/rows { Category }
import ../runs { Side }
import ../saved
import ./flow_layout { Ribbon, Source }

pub view FlowChart() {
  var pointed: Category? = none

  <section class="sheet chart" aria-label="Where every result went">
    <RunTitle side={:release} count={desk.release.results.size}/>
    <p class="caption">{@pointed?.meaning else "Every result is in exactly one category"}</p>
    <RunTitle side={:candidate} count={desk.candidate.results.size}/>
    <Half side={:release} pointed={@pointed}/>
    <div class="categories" on.pointerleave={@pointed = none} on.focusout={@pointed = none}>
      for category in Category.all {
        count = desk.count_of(category)
        <button
          class="plain is-{category.name}"
          disabled={count == 0}
          on.pointerenter={@pointed = category}
          on.focus={@pointed = category}
          on.click={navigation.show_category(category)}
        >
          "{category.label} "
          <b>{count.with_commas()}</b>
        </button>
      }
    </div>
    <Half side={:candidate} pointed={@pointed}/>
  </section>
}

view RunTitle(side: Side, count: Int) {
  <div class="run-title {side.name}">
    <h2>{saved.pasted.name_of(side)}</h2>
    <small>
      if saved.pasted.name_of(side) != side.title { "{side.title}, " }
      {count.with_noun("result", "results")}
    </small>
  </div>
}

// The candidate's half is drawn like the other, and mirrored by its styles.
view Half(side: Side, pointed: Category?) {
  live sources = flow_layout.lay_out(desk.all_rows, side)

  <div class="half {side.name}">
    <div class="sources">
      for source in @sources {
        name = source.status?.name else "absent"
        <div class="source is-{name}" style.top="{source.top}px" style.height="{source.width()}px">
          <span><b>{source.count().with_commas()}</b>" {name}"</span>
        </div>
      }
    </div>
    <svg
      viewBox="0 0 100 {flow_layout.height}"
      height={flow_layout.height}
      preserveAspectRatio="none"
      aria-hidden="true"
    >
      for source in @sources {
        for ribbon in source.ribbons {
          <RibbonPath source={source} ribbon={ribbon} pointed={pointed}/>
        }
      }
    </svg>
  </div>
}

view RibbonPath(source: Source, ribbon: Ribbon, pointed: Category?) {
  (a, b) = (ribbon.top, ribbon.category_top)
  (c, d) = (b + ribbon.width, a + ribbon.width)

  <path
    class="is-{ribbon.category.name}"
    class.lit={pointed == ribbon.category}
    class.dim={pointed is not none and pointed != ribbon.category}
    d="M 0 {a} C 50 {a} 50 {b} 100 {b} V {c} C 50 {c} 50 {d} 0 {d} Z"
  >
    <title>"{ribbon.category.label}: {ribbon.count} {source.status?.name else "absent"}"</title>
  </path>
}
