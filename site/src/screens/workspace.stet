// The frame around an open assignment.
import icons { Icon }
import widgets/tabs
import ../desk { Section }
import ./file_drop { FileWarnings }
import ./homework { Homework }
import ./notes { Notes }
import ./queue { Pairs }
import ./taught { Taught }

pub view Workspace() {
  <header>
    <button
      class="ghost icon"
      aria-label="All assignments"
      data-tip="All assignments"
      on.click={desk.close()}
    >
      <Icon name={icons.arrow_left}/>
    </button>
    <h1>{desk.assignment.shown_title()}</h1>
    <tabs.Tabs
      id="sections"
      aria-label="Sections"
      items={Section.all}
      selected={desk.section}
      on.select={desk.show(value)}
    >
      view label(section) {
        <span class="tab-name">{section.label}</span>
        <span class="badge">"{count_in(section)}"</span>
      }
    </tabs.Tabs>
  </header>
  <main>
    <FileWarnings/>
    <tabs.Panel id="sections">
      match desk.section {
        :homework => <Homework/>
        :pairs => <Pairs/>
        :taught => <Taught/>
        :notes => <Notes/>
      }
    </tabs.Panel>
  </main>
}

fn count_in(section: Section) -> Int {
  match section {
    :homework => desk.material.submissions.size
    :pairs => desk.queue.size
    :taught => desk.material.lessons.size
    :notes => desk.assignment.discussion_list().size
  }
}
