// Uploading a spreadsheet, and what it would do, for its translator to save or cancel.
import icons { Icon }
import router
import uploads
import widgets/toasts
import ../../share/sheet_limits { max_file_bytes }
import ../../src/sheet_uploads { Judged, Review }
import ./layout { Shell }
import ./proposals { Proposal, ProposalView, back_to_workbench, translations }
import ./review_tables { ProblemRows, ReadyRows, VerdictCounts }

data Reviewed { file: File, review: Review }

// This outlasts the screen, so that a translator can follow a row's link and come back.
var pending: Proposal<Reviewed>? = none

pub view UploadButton(tag: Text) {
  action upload(chosen: File) {
    restart if running

    for earlier in uploads.queue.map(it => it.id) { uploads.cancel(earlier) }

    // A fresh review sends this again, and by then the file on the disk may have been edited.
    // One byte past the limit is enough to have it refused.
    bytes = await Files.read_bytes(Files.slice(chosen, 0, max_file_bytes + 1)) else {
      toasts.show("That file couldn't be read. Choose it again.", kind: :error)
      return
    }

    file = Files.from_bytes(Files.name(chosen), "text/csv", bytes)
    review = await uploads.send(
      file,
      () => await Server.sheet_uploads.review(tag, file),
      group: tag,
    ) else return
    @pending = Proposal { contents: Reviewed { file, review } }
    router.push("/translate/{tag}/review")
  }

  <uploads.FileButton
    accept=".csv,text/csv"
    multiple={false}
    on.files={for file in value { upload(file) }}
  >
    <Icon name={icons.upload}/>"Upload"
  </uploads.FileButton>
}

pub view UploadStatus(tag: Text) {
  <uploads.UploadList group={tag}/>
  if @pending is some(it) and it.contents.review.language.tag == tag {
    <p class="alert">
      <span>
        "Your upload hasn't been saved. "
        <a href="/translate/{tag}/review">"Go back to its review"</a>
      </span>
    </p>
  }
}

view ReviewScreen(tag: Text) at "/translate/{tag}/review" in Shell {
  <title>"Review your upload"</title>
  if @pending is some(it) and it.contents.review.language.tag == tag {
    <ReviewDetails proposal={it}/>
  } else {
    <div class="empty">
      <h1>"There's no upload to review"</h1>
      <a href="/translate/{tag}">"Go to the workbench"</a>
    </div>
  }
}

view ReviewDetails(proposal: Proposal<Reviewed>) {
  live review = proposal.contents.review
  live ready = @review.rows.filter(it => it.verdict is :ready)
  live problems = @review.rows.filter(it => it.verdict is not :ready | :unchanged | :blank)

  <ProposalView
    proposal={proposal}
    verb="Save"
    ready={@ready.size}
    is_saving={save.running}
    on.save={save(proposal, @ready)}
    on.cancel={close(@review.language.tag)}
  >
    view summary() {
      <header>
        <hgroup>
          <h1>"Review your {@review.language.name} upload"</h1>
          <p>{effect(@ready.size, @review.completes)}</p>
        </hgroup>
      </header>
      if proposal.follows_refusal() {
        <p class="alert warning" role="alert" tabindex="-1" autofocus>
          "Nothing was saved, since a row had stopped being ready. Here is a fresh review."
        </p>
      }
      <VerdictCounts review={@review}/>
    }
    if not @problems.is_empty() { <ProblemRows review={@review} rows={@problems}/> }
    if not @ready.is_empty() { <ReadyRows review={@review} rows={@ready}/> }
  </ProposalView>
}

fn effect(ready: Int, completes: Int) -> Text {
  if ready == 0 { return "There's nothing to save." }
  screens = if completes == 0 {
    "no more screens"
  } else {
    completes.with_noun("more screen", "more screens")
  }

  "{ready.with_noun("row is", "rows are")} ready, and would make {screens} whole."
}

action save(shown: Proposal<Reviewed>, ready: List<Judged>) {
  skip if running

  (file, tag) = (shown.contents.file, shown.contents.review.language.tag)
  await Server.sheet_uploads.save(tag, ready.map(it => it.row)) catch refusal {
    if refusal.code != "stale_review" { fail refusal }
    review = await Server.sheet_uploads.review(tag, file)
    @pending = shown.after_refusal(Reviewed { file, review })
    return
  }

  toasts.show("Saved {translations(ready.size)}.", kind: :success)
  close(tag)
}

fn close(tag: Str) {
  @pending = none
  back_to_workbench(tag, "review")
}
