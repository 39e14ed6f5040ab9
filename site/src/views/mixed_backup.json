{"notebook":{"readings":[{"id":"b3dd170d-42c2-4a87-ae1e-5d46ef5ccf9a","author":"Reed","title":"","year":"","choices":{"cutting":"merging","caution":"keen","picked_pages":[],"skipped_lines":[],"approved_mends":[]}}],"chapters":[],"quotes":[{"id":"8e576eae-b37f-4778-90dc-3bb80c74ffc6","reading_id":"b3dd170d-42c2-4a87-ae1e-5d46ef5ccf9a","clip":{"from":3,"to":9,"struck":[],"insertions":[],"accepted":[]},"note":""}],"negations":["not","n't","no","never","neither","nor","none","nobody","nothing","nowhere","cannot","without","hardly","scarcely","barely","rarely","seldom"],"style":"apa"},"texts":{"b3dd170d-42c2-4a87-ae1e-5d46ef5ccf9a":"[p. 41]\nRents rose.12 They lost their inde-\n12 See Darby. He gives no figures\nfor the south.\n13 Ibid.\n41\n[p. 42]\npendence at last."}}
