{"notebook":{"readings":[{"id":"reading-1","author":"Reed","title":"","year":"","choices":{"cutting":"careful","picked_pages":[],"skipped_lines":[],"approved_mends":[]}},{"id":"reading-2","author":"Reed","title":"","year":"","choices":{"cutting":"careful","picked_pages":[],"skipped_lines":[],"approved_mends":[]}}],"chapters":[],"quotes":[{"id":"quote-1","reading_id":"reading-1","clip":{"from":1,"to":11,"struck":[],"insertions":[],"accepted":[]},"note":""},{"id":"quote-2","reading_id":"reading-2","clip":{"from":1,"to":7,"struck":[],"insertions":[],"accepted":[]},"note":""}],"negations":["not","n't","no","never","neither","nor","none","nobody","nothing","nowhere","cannot","without","hardly","scarcely","barely","rarely","seldom"],"style":"apa"},"texts":{"reading-1":"[p. 41]\nIn that year\n[p. 42]\n42 men were freed\nfrom the gaol.","reading-2":"[p. v]\nThe tenants were\n[p. 1]\nglad to leave."}}
