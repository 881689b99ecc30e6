// Reads the departments' figures and charts back from the page. The answers were worked out by
// hand.
import test_tabs { BrowserTab, css }
import server/scenarios
import ./batches { release_next }
import ./departments { add_departments, legal, sales }
import ./main { play }
import ./parts { mixed_batch, several }
import ./people { officer }
import ./replies { reply_of }
import ./reports { has_size }

with scenarios, test_tabs

fn lines(tab: BrowserTab, answer: Str) -> List<Text> {
  tab.texts(css("[data-answer={answer}] .line"))
}

test "a report charts its parts side by side, below the whole batch" {
  play(() => {
    tab = mixed_batch().open_tab("/batches/1")
    expect tab.texts(css(".reason p"))[..3] == ["44% 7 of 16", "38% 6 of 16", "31% 5 of 16"]
    expect tab.texts(css(".sizes .line"))
      == ["Sales 38% 6 of 16", "Engineering 31% 5 of 16", "Everyone else 31% 5 of 16"]
    expect lines(tab, "manager")
      == ["Sales 33% 2 of 6", "Engineering 100% 5 of 5", "Everyone else 0% 0 of 5"]
    expect lines(tab, "maybe")
      == ["Sales 0% 0 of 6", "Engineering 0% 0 of 5", "Everyone else 100% 5 of 5"]
    for i, width in [33, 100, 0] {
      expect has_size(tab, "[data-answer=manager] .line:nth-child({i + 2}) .fill", width)
    }

    expect tab.count(css("[data-answer]")) == 15 and not tab.screen().contains("Legal")
  })
}

test "there's no preview, and a report says so if no department could be shown" {
  play(() => {
    (_, olga) = (add_departments(), officer("olga"))
    _ = (several(9, "a", reply_of(department: sales)), several(1, "b", reply_of(department: legal)))
    tab = olga.open_tab("/")
    expect tab.is_visible("A larger batch can show more departments.")
    expect not tab.screen().contains("Sales")
    _ = release_next(olga)
    tab.visit("/batches/1")
    expect tab.is_visible("No department could be shown separately in this batch.")
    expect tab.count(css(".parts figure")) == 0 and not tab.screen().contains("Sales")
  })
}
