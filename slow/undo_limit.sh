#!/bin/sh
# Checks on the page that Undo keeps just the latest 1,000 steps. Run it from the project's top.
# It takes minutes, so the test is added to a copy of the project, where the gate won't find it.
set -eu

copy=$(mktemp -d)
trap 'rm -rf "$copy"' EXIT
cp -R package.stet site "$copy"

cat > "$copy/site/src/undo_limit.tests" <<'TEST'
import test_tabs { open_tab }

import ./steps { checked_value }

test "Undo keeps the latest 1,000 steps" with test_tabs {
  set_time_limit(20m)
  tab = open_tab("/")
  for _ in 0..1001 { tab.press("r") }
  for _ in 0..999 { tab.press("ctrl+z") }
  expect checked_value(tab) == "= (2 + 4i)π/5" and not tab.is_disabled("Undo")
  tab.press("ctrl+z")
  expect checked_value(tab) == "= (−2 − 4i)π/5" and tab.is_disabled("Undo")
}
TEST

cd "$copy"
stet test site/src/undo_limit.tests
