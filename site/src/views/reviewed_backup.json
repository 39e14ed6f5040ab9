{"notebook":{"readings":[{"id":"reading-1","author":"Reed","title":"","year":"","choices":{"cutting":"careful","caution":"wary","picked_pages":[],"skipped_lines":[],"approved_mends":[]}},{"id":"reading-2","author":"Reed","title":"","year":"","choices":{"cutting":"careful","caution":"wary","picked_pages":[],"skipped_lines":[],"approved_mends":[]}}],"chapters":[],"quotes":[{"id":"quote-1","reading_id":"reading-1","clip":{"from":1,"to":22,"struck":[],"insertions":[],"accepted":[]},"note":""},{"id":"quote-2","reading_id":"reading-2","clip":{"from":2,"to":12,"struck":[],"insertions":[],"accepted":[]},"note":""}],"negations":["not","n't","no","never","neither","nor","none","nobody","nothing","nowhere","cannot","without","hardly","scarcely","barely","rarely","seldom"],"style":"apa"},"texts":{"reading-1":"[p. 41]\n41 J. Smith et al.\nThe tenants were [p. 7] glad of their inde-\n---\n[p. 42]\n42 J. Smith et al.\npendence.","reading-2":"[p. 41]\nHAMLET\nI loved you once.\n[p. 42]\nHAMLET\nThou should have doubted him."}}
