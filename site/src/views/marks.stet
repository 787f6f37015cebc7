// Small pieces that several views draw.
import ../navigation
import ../rules/headlines { Headline }
import ../rules/renames
import ../rules/results { TestId }
import ../rules/rows { Category, Cause, RowKey }
import ../wording

pub view CategoryBadge(category: Category, count: Int? = none) {
  <span class="category-badge is-{category.name}">
    if count is some(number) { "{category.label} × {number}" } else { {category.label} }
  </span>
}

pub view CauseText(cause: Cause, headline: Headline) {
  <span class="cause" class.error={cause is :error(_)}>
    <MaskedText text={wording.cause(cause, headline)}/>
    if not headline.rest.is_empty() {
      <span class="rest"><MaskedText text={wording.rest_of(headline)}/></span>
    }
  </span>
}

// Draws a chip in place of each masked detail.
view MaskedText(text: Str) {
  for at, part in text.split_text("‹") key at {
    if at > 0 and part.cut_text("›") is (word, some(rest)) {
      <mark>{word}</mark>
      {rest}
    } else {
      {part}
    }
  }
}

pub view TestName(id: TestId) {
  label = id.label()
  (suite, title) = renames.split_name(label)

  <span class="test-name"><span class="muted">{suite}</span>{title}</span>
}

pub view TestLink(id: TestId, row_key: RowKey) {
  <button class="plain test-link" on.click={navigation.open_test(row_key)}>
    <TestName id={id}/>
  </button>
}
