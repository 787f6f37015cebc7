// The main screen: the verdict, beside the work that leads to it.
import widgets/tabs
import ../navigation { Tab }
import ./rename_list { RenameList }
import ./result_table { ResultTable }
import ./test_dialog { TestDialog }
import ./triage { Triage }
import ./unread { UnreadNotice }
import ./verdict_panel { VerdictPanel }

pub view Comparison() {
  <main class="comparison">
    <VerdictPanel/>
    <div class="work">
      <UnreadNotice/>
      <tabs.Tabs
        id="work"
        aria-label="Views"
        items={Tab.all}
        selected={navigation.tab}
        on.select={navigation.show(value)}
      >
        view label(tab) { {tab.label} }
      </tabs.Tabs>
      <tabs.Panel id="work" class="panel">
        match navigation.tab {
          :groups => <Triage/>
          :renames => <RenameList/>
          :results => <ResultTable/>
        }
      </tabs.Panel>
    </div>
  </main>
  <TestDialog/>
}
