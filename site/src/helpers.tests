import test_tabs { BrowserTab, css }

pub fn pipe(name: Str) -> Text { css("[data-pipe='{name}']") }

pub fn junction(name: Str) -> Text { css("[data-junction='{name}']") }

pub fn hydrant(name: Str) -> Text { css("[data-hydrant='{name}']") }
