// The main screen: the verdict, beside the work that leads to it.
import widgets/tabs
import ../desk
import ../navigation { Tab }
import ../rules/verdict { Ground }
import ./flow_chart { FlowChart }
import ./mask_settings { MaskSettings }
import ./rename_list { RenameList }
import ./result_table { ResultTable }
import ./still_blocking { StillBlocking }
import ./test_dialog { TestDialog }
import ./triage { Triage }
import ./unread { UnreadNotice }
import ./verdict_panel { VerdictPanel }

pub view Comparison() {
  if desk.is_example {
    <p class="example">
      <strong>"This is an example. "</strong>
      "A shop's last release had 9 failing tests, and its candidate has 11. "
      "That's only two more, so can it ship? Decide below, or paste your own runs."
    </p>
  }
  <main class="comparison">
    <VerdictPanel/>
    <div class="work">
      <StillBlocking/>
      <UnreadNotice/>
      <FlowChart/>
      <tabs.Tabs
        id="work"
        aria-label="Views"
        items={Tab.all}
        selected={navigation.tab}
        on.select={navigation.show(value)}
      >
        view label(tab) { <TabLabel tab={tab}/> }
      </tabs.Tabs>
      <tabs.Panel id="work" class="panel">
        match navigation.tab {
          :groups => <Triage/>
          :renames => <RenameList/>
          :results => <ResultTable/>
          :masks => <MaskSettings/>
        }
      </tabs.Panel>
    </div>
  </main>
  <TestDialog/>
}

// A dot marks a tab that has something which the verdict is waiting for.
view TabLabel(tab: Tab) {
  is_waiting = desk.judgement.reasons.any(reason => settles(tab, reason.ground))

  <span class.waiting={is_waiting}>{tab.label}</span>
}

table settles(tab: Tab, ground: Ground) -> Bool {
  :groups  | :undecided_new or :undecided_changed or :undecided_stopped => true
  :groups  | :undecided_flaky or :no_message or :shared_name => true
  :renames | :unconfirmed_rename or :unconfirmed_move => true
  _        | _                                        => false
}
