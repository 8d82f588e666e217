// The load in load.stet, with checks and kinds named by text.
import onewalk { Reply }
import ./load { LintVisit, Tally, look_back, look_down, look_up }

const kinds: List<Text> = [
  "text", "paragraph", "item", "link", "emphasis", "section", "heading", "title", "list", "table",
  "row", "cell", "code", "code_block", "quote", "image", "figure", "caption", "footnote",
  "citation", "anchor", "strong", "strike", "math", "formula", "comment", "html", "rule",
  "line_break", "term", "definition", "note", "warning", "sidebar", "index_entry", "include",
  "variable", "toc", "author", "date",
]

const lints: List<Text> = [
  "node_count", "max_depth", "total_size", "empty_nodes", "long_lines", "double_spaces",
  "bare_urls", "heading_case", "heading_order", "list_markers", "table_width", "empty_cells",
  "code_language", "nested_quotes", "alt_text", "figure_size", "caption_style", "footnote_style",
  "citation_style", "anchor_case", "nested_strong", "stray_strike", "math_spacing",
  "formula_size", "todo_comments", "raw_html", "extra_rules", "hard_breaks", "term_case",
  "spelling", "passive_voice", "weasel_words", "sentence_length", "repeated_words",
  "smart_quotes", "date_format", "titles", "anchors", "terms", "languages", "title_path",
  "anchor_scope", "term_scope", "language_scope", "title_repeat", "anchor_shadow", "term_shadow",
  "language_mix", "title_count", "anchor_count", "term_count", "language_count", "broken_links",
  "unused_anchors", "undefined_terms", "unknown_languages", "stale_toc", "duplicate_ids",
  "link_report", "anchor_report",
]

type Visit = LintVisit<Text, Text>

fn dispatch(visit: Visit, edit tally: Tally) -> Reply<Int> {
  node = visit.node
  is_entering = visit.event is :enter
  match visit.check {
    "node_count" => tally.count(is_entering, node.weight, node.kind == "section")
    "max_depth" => tally.count(is_entering, node.weight, node.kind == "figure")
    "total_size" => tally.count(is_entering, node.weight, node.kind == "rule")
    "empty_nodes" => tally.count(is_entering, node.weight, node.kind == "author")
    "long_lines" => tally.count(is_entering, node.weight, node.kind == "quote")
    "double_spaces" => tally.count(is_entering, node.weight, node.kind == "comment")
    "bare_urls" => tally.count(is_entering, node.weight, node.kind == "variable")
    "heading_case" => tally.count(is_entering, node.weight, node.kind == "code")
    "heading_order" => tally.count(is_entering, node.weight, node.kind == "math")
    "list_markers" => tally.count(is_entering, node.weight, node.kind == "index_entry")
    "table_width" => tally.count(is_entering, node.weight, node.kind == "row")
    "empty_cells" => tally.count(is_entering, node.weight, node.kind == "strong")
    "code_language" => tally.count(is_entering, node.weight, node.kind == "warning")
    "nested_quotes" => tally.count(is_entering, node.weight, node.kind == "list")
    "alt_text" => tally.count(is_entering, node.weight, node.kind == "citation")
    "figure_size" => tally.count(is_entering, node.weight, node.kind == "definition")
    "caption_style" => tally.count(is_entering, node.weight, node.kind == "heading")
    "footnote_style" => tally.count(is_entering, node.weight, node.kind == "caption")
    "citation_style" => tally.count(is_entering, node.weight, node.kind == "line_break")
    "anchor_case" => tally.count(is_entering, node.weight, node.kind == "date")
    "nested_strong" => tally.count(is_entering, node.weight, node.kind == "image")
    "stray_strike" => tally.count(is_entering, node.weight, node.kind == "html")
    "math_spacing" => tally.count(is_entering, node.weight, node.kind == "toc")
    "formula_size" => tally.count(is_entering, node.weight, node.kind == "code_block")
    "todo_comments" => tally.count(is_entering, node.weight, node.kind == "formula")
    "raw_html" => tally.count(is_entering, node.weight, node.kind == "include")
    "extra_rules" => tally.count(is_entering, node.weight, node.kind == "cell")
    "hard_breaks" => tally.count(is_entering, node.weight, node.kind == "strike")
    "term_case" => tally.count(is_entering, node.weight, node.kind == "sidebar")
    "spelling" => tally.count(is_entering, node.weight, node.kind == "table")
    "passive_voice" => tally.count(is_entering, node.weight, node.kind == "anchor")
    "weasel_words" => tally.count(is_entering, node.weight, node.kind == "note")
    "sentence_length" => tally.count(is_entering, node.weight, node.kind == "title")
    "repeated_words" => tally.count(is_entering, node.weight, node.kind == "footnote")
    "smart_quotes" => tally.count(is_entering, node.weight, node.kind == "term")
    "date_format" => tally.count(is_entering, node.weight, node.kind == "section")
    "titles" => tally.give(is_entering, node.weight)
    "anchors" => tally.give(is_entering, node.weight)
    "terms" => tally.give(is_entering, node.weight)
    "languages" => tally.give(is_entering, node.weight)
    "title_path" => look_up(visit, "titles", edit tally)
    "anchor_scope" => look_up(visit, "anchors", edit tally)
    "term_scope" => look_up(visit, "terms", edit tally)
    "language_scope" => look_up(visit, "languages", edit tally)
    "title_repeat" => look_up(visit, "titles", edit tally)
    "anchor_shadow" => look_up(visit, "anchors", edit tally)
    "term_shadow" => look_up(visit, "terms", edit tally)
    "language_mix" => look_up(visit, "languages", edit tally)
    "title_count" => look_down(visit, "titles", edit tally)
    "anchor_count" => look_down(visit, "anchors", edit tally)
    "term_count" => look_down(visit, "terms", edit tally)
    "language_count" => look_down(visit, "languages", edit tally)
    "broken_links" => look_back(visit, "titles", edit tally)
    "unused_anchors" => look_back(visit, "anchors", edit tally)
    "undefined_terms" => look_back(visit, "terms", edit tally)
    "unknown_languages" => look_back(visit, "languages", edit tally)
    "stale_toc" => look_back(visit, "titles", edit tally)
    "duplicate_ids" => look_back(visit, "anchors", edit tally)
    "link_report" => look_back(visit, "broken_links", edit tally)
    "anchor_report" => look_back(visit, "unused_anchors", edit tally)
    else => panic("every check has an arm")
  }
}

pub fn time(rounds: Int) {
  load.time(lints, kinds, rounds, (plan, document) => {
    plan.run(document, node => node.kind, (node, at) => node.children.get(at), dispatch)
  })
}

fn main() { time(load.rounds_asked()) }
