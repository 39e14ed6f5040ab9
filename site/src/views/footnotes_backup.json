{"notebook":{"readings":[{"id":"64a2e283-a5cb-4697-b4ff-e9c8d61e2077","author":"Reed","title":"","year":"","choices":{"cutting":"merging","caution":"keen","picked_pages":[],"skipped_lines":[],"approved_mends":[]}},{"id":"4c9fd070-ab57-4a10-bf08-795f5ac27681","author":"Reed","title":"","year":"","choices":{"cutting":"merging","caution":"keen","picked_pages":[],"skipped_lines":[],"approved_mends":[]}}],"chapters":[],"quotes":[{"id":"ab1497c3-ab3e-4b4d-969b-657068921684","reading_id":"64a2e283-a5cb-4697-b4ff-e9c8d61e2077","clip":{"from":1,"to":23,"struck":[],"insertions":[],"accepted":[]},"note":""},{"id":"0632cb74-8e96-416e-9531-d0c414f63933","reading_id":"4c9fd070-ab57-4a10-bf08-795f5ac27681","clip":{"from":12,"to":15,"struck":[],"insertions":[],"accepted":[]},"note":""}],"negations":["not","n't","no","never","neither","nor","none","nobody","nothing","nowhere","cannot","without","hardly","scarcely","barely","rarely","seldom"],"style":"apa"},"texts":{"64a2e283-a5cb-4697-b4ff-e9c8d61e2077":"[p. 41]\nRents rose.12 They lost their inde-\n12 See Darby. He gives no figures\nfor the south.\n13 Ibid.\n41\n[p. 42]\npendence at last.","4c9fd070-ab57-4a10-bf08-795f5ac27681":"[p. 41]\nRents rose.12 It is not true that\n12 See Darby.\n[p. 42]\nMonck drained the fen."}}
