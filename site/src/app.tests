import test_tabs { open_tab, role }

with test_tabs

test "the page shows the bus" { expect open_tab("/").is_visible(role(:img, "The bus")) }
