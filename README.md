# Tax correction credit notes

An HTTP service that corrects invoices which were issued at the wrong rate of value-added tax.
