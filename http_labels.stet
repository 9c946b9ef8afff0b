// A label source that asks a web service. The program chooses its address and credentials, by
// lending a `grants.Site`.
//
//     GET /labels?cursor=41
//     {"labels":[{"id":"order-7","outcome":"positive"}],"cursor":"42","has_more":false}

pub module

must only panic explicitly

import grants
import json { Json }
import tasks
import ./calibrator { Label, LabelPage, LabelSource }

const no_labels = "labels: the response isn't the expected JSON: it has no list of labels"

pub data HttpLabels {}

// Many services write an empty list as null. A reply with no such field may not be a page at all,
// and taking it for an empty one would move the cursor past its labels.
data Reply is Json { labels: List<Label>??, cursor: Text, has_more: Bool }

pub HttpLabels is LabelSource {
  fn fetch(self, cursor: Str) -> LabelSource.fetch uses Clock, Site, tasks {
    reply = grants.site("labels").get_json<Reply>("/labels?cursor={cursor}") catch e {
      return if tasks.is_canceled() { :canceled } else { :failed(e.operator_message()) }
    }

    labels = reply.labels else return :failed(no_labels)
    :page(LabelPage { labels: labels else [], cursor: reply.cursor, has_more: reply.has_more })
  }
}
