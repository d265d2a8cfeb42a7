import widgets/tabs
import ../notebook
import ../story { Tab }
import ./compare { ComparePanel }
import ./notebook_panel { NotebookPanel }
import ./rank_chart { RanksPanel }

pub view StoryPanel() {
  <aside id="story" class="story" aria-label="Story">
    <tabs.Tabs
      id="story-tabs"
      aria-label="Story"
      items={Tab.all}
      selected={story.tab}
      on.select={story.show(value)}
    >
      view label(tab) {
        {tab.label}
        if tab == :notebook and not notebook.findings.is_empty() { " ({notebook.findings.size})" }
      }
    </tabs.Tabs>
    <tabs.Panel id="story-tabs" class="story-panel">
      match story.tab {
        :compare => <ComparePanel/>
        :ranks => <RanksPanel/>
        :notebook => <NotebookPanel/>
      }
    </tabs.Panel>
  </aside>
}
