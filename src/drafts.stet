// The routes by which designers work on drafts.
import json { Json }
import server/http { Created, Reply, Request, Response }
import server/verbs { Verbs }
import ./access { Designer }
import ./design { Design }
import ./state { database, Draft, Title }

pub fn add_routes(edit router: http.Router<Text>) {
  router.with(http.Options { max_body: 1 << 20 }, group => group.write("POST /drafts", create))
}

data Summary is Json { id: Text, title: Text, revision: Int, edited_by: Text, edited_at: Moment }

fn summary(id: Str, draft: Draft) -> Summary {
  Summary {
    id,
    title: draft.title,
    revision: draft.revision,
    edited_by: draft.edited_by,
    edited_at: draft.edited_at,
  }
}

data NewDraft is Json { title: Title, design: Design }

fn create(designer: Designer, request: Request, new: NewDraft) -> Response {
  database.write(request, designer.caller, (state, tx) => {
    id = tx.new_id()
    draft = Draft {
      title: new.title,
      revision: 1,
      design: new.design,
      edited_by: tx.user_id,
      edited_at: tx.now,
    }

    state.drafts.insert(id, draft)
    Created(summary(id, draft)).respond()
  })
}
