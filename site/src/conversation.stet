// A case's history, and the form for writing in it. The customer sees all of this.
import avatar { Avatar }
import calls
import calls { Seen }
import widgets/relative_time { RelativeTime }
import ../../share/report { Report }
import ../../share/words { Message }
import ../../src/cases
import ../../src/cases { CaseFile }
import ../../src/history { Entry }
import ./wording

pub view Conversation(file: CaseFile) {
  <section class="card stack conversation" aria-label="Conversation">
    <hgroup>
      <h2>"Conversation"</h2>
      if not file.is_own { <p>"{file.customer} sees all of this."</p> }
    </hgroup>
    <ol class="timeline">
      for i, entry in file.history key i {
        <HistoryEntry entry={entry} earlier={file.history[..i]}/>
      }
    </ol>
    if file.allowed.has(:write) or file.allowed.has(:reply) { <MessageForm file={file}/> }
  </section>
}

view HistoryEntry(entry: Entry, earlier: [Entry]) {
  Entry { author, at, deed } = entry

  match deed {
    :customer_wrote(text) => <Post author={author} at={at} text={text}/>
    :desk_wrote(text) | :desk_asked(text) => <Post
      author={author}
      at={at}
      text={text}
      tag="Support"
    />
    :reported(_) => <Milestone at={at} text="{author} reported the booklet"/>
    :corrected(report) => <Milestone
      at={at}
      text="{author} corrected the report"
      details={corrections(earlier, report)}
    />
    :diagnosed(diagnosis) => <Milestone
      at={at}
      text="{author} sent a diagnosis"
      details={[
        wording.summary(diagnosis),
        wording.back_cover_advice(diagnosis.report) else "",
        diagnosis.remark,
      ]}
    />
    :escalated => <Milestone at={at} text="{author} passed the case to the driver engineers"/>
    :handed_back => <Milestone at={at} text="{author} handed the case back to support"/>
    :closed => <Milestone at={at} text="{author} closed the case"/>
    :reopened => <Milestone at={at} text="{author} reopened the case"/>
  }
}

// How a corrected report differs from the one before it.
fn corrections(earlier: [Entry], report: Report) -> List<Text> {
  for entry in reverse earlier {
    if entry.deed is :reported(previous) | :corrected(previous) {
      return wording.differences(previous, report)
    }
  }

  []
}

pub view Post(author: Str, at: Moment, text: Str, tag: Str? = none) {
  <li class="post">
    <Avatar name={author}/>
    <div>
      <p class="byline">
        <b>{author}</b>
        if tag is some(label) { <span class="badge">{label}</span> }
        <RelativeTime at={at} is_past={true}/>
      </p>
      <p class="said">{text}</p>
    </div>
  </li>
}

view Milestone(at: Moment, text: Str, details: [Text] = []) {
  <li class="milestone">
    <div>
      <p class="byline"><span class="said">{text}</span> <RelativeTime at={at} is_past={true}/></p>
      for i, detail in details if not detail.is_empty() key i { <p class="detail">{detail}</p> }
    </div>
  </li>
}

view MessageForm(file: CaseFile) {
  live decision = calls.deciding_on(file.version)
  live may_ask = file.allowed.has(:ask)

  fn send(message: Message, awaits_reply: Bool) {
    if file.is_own {
      await Server.cases.write(file.version.number, message)
    } else if awaits_reply and @may_ask {
      await Server.cases.ask(@decision.seen, message)
    } else if file.status is :with_engineers {
      await Server.cases.reply(@decision.seen, message)
    } else {
      // allow(unchecked-edit): the case stays in its lane, so there's no need to interrupt a chat.
      await Server.cases.reply(Seen.of(file.version), message)
    }
  }

  <form
    on.submit={
      await send(form)
      form.reset()
    }
  >
    <div>
      <textarea
        name="message"
        aria-label="Message"
        placeholder={if file.is_own { "Write to support" } else { "Write to the customer" }}
        required
      ></textarea>
    </div>
    <div class="row">
      <label hidden={not @may_ask}>
        <input type="checkbox" name="awaits_reply"/> "Wait for their reply"
      </label>
      <button class="end">"Send message"</button>
    </div>
  </form>
}
