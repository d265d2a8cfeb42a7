import widgets/tabs
import ../story { Tab }
import ./compare { ComparePanel }
import ./rank_chart { RanksPanel }

pub view StoryPanel() {
  <aside id="story" class="story" aria-label="Story">
    <tabs.Tabs
      id="story-tabs"
      aria-label="Story"
      items={Tab.all}
      selected={story.tab}
      on.select={story.show(value)}
    >
      view label(tab) { {tab.label} }
    </tabs.Tabs>
    <tabs.Panel id="story-tabs" class="story-panel">
      match story.tab {
        :compare => <ComparePanel/>
        :ranks => <RanksPanel/>
      }
    </tabs.Panel>
  </aside>
}
